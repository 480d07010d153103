// Why a link reads back as the design that it was written from. The two rules come first, and then
// the steps to them, from a link's numbers outward.
part of link

pub proof fn a_link_opens_its_design(design: Design) {
  claim if read(write(design)) returns reading { reading == :design(design) }

  fields_are_found(design)
  plan_back(design.tiers)
  number_back(u8(design.frames), :frames, :frame_count)
  stones_back(design.stones)
}

// So two designs share their moves and best score only if they're one bridge.
pub proof fn a_key_is_one_bridge(a: Design, b: Design) {
  claim if read(key_for(a)) returns _ {
    (key_for(a) == key_for(b))
      == (a.tiers == b.tiers and a.frames == b.frames and is_permutation(a.stones, b.stones))
  }

  a_link_opens_its_design(a.essence())
  a_link_opens_its_design(b.essence())
  prove (a.essence().stones == b.essence().stones) == is_permutation(a.stones, b.stones)
}

proof fn number_back(number: u8, garble: Garble, flaw: Flaw) {
  claim read_number(write_number(number), garble, flaw) returns back and back == number
  claim write_number(number).size > 0 and every c in write_number(number).bytes { '0' <= c <= '9' }
}

proof fn split_undoes_join(words: [[u8]], separator: u8) {
  require words.size > 0 and every word in words { not word.has(separator) }
  claim words.join([separator]).parts(separator) == words
  decreases words.size

  if words.size == 1 { return }
  split_undoes_join(words[..words.size - 1], separator)
}

proof fn stones_back(stones: [Weight]) {
  require stones.size <= 2
  claim read_stones(write_stones(stones)) returns back and back == stones

  if stones.size == 0 { return }
  prove every stone in stones {
    read_number(write_number(stone), :stones, :stone_weight) returns back
      and back == stone
      and write_number(stone).size > 0
      and not write_number(stone).has(',')
  }

  split_undoes_join(stones.map(write_number), ',')
}

// Whether a character is one that a query keeps as it is, and that doesn't end a field.
spec fn is_plain(c: u8) -> Bool { c is '0'..='9' | 'a'..='z' | '-' | '_' | ',' }

proof fn join_adds_only_separators(words: [[u8]], separator: u8) {
  claim every c in words.join([separator]) {
    c == separator or any word in words { word.has(c) }
  }

  claim if words.size > 0 { words[0].is_prefix_of(words.join([separator])) }
  decreases words.size

  if words.size > 1 {
    join_adds_only_separators(words[..words.size - 1], separator)
  }
}

proof fn words_are_plain(tier: Tier) {
  claim row_words(tier).size == 2 * tier.bays.size + 1
  claim every word in row_words(tier) {
    every c in word.bytes { c is '0'..='9' | 'p' | 'r' | 'f' }
  }

  claim row_words(tier)[0].size > 0 and row_words(tier)[0][0] != 'c'
}

spec fn is_read_as(words: [Str], tier: Tier) -> Bool {
  words.size == 2 * tier.bays.size + 1
    and (every i in 0..tier.piers.size {
      read_pier(words[2 * i]) returns weight and weight == tier.piers[i]
    })
    and every i in 0..tier.bays.size {
      read_bay(words[2 * i + 1]) returns bay and bay == tier.bays[i]
    }
}

proof fn words_back(tier: Tier, words: [Str]) {
  require words == row_words(tier)
  claim is_read_as(words, tier)

  prove every i in 0..tier.piers.size {
    read_pier(words[2 * i]) returns back and back == tier.piers[i]
  }

  prove every i in 0..tier.bays.size {
    read_bay(words[2 * i + 1]) returns back and back == tier.bays[i]
  } by {
    prove words[2 * i + 1] == write_bay(tier.bays[i])
  }
}

proof fn row_back(tier: Tier) {
  claim read_row(tier.first_column, write_row(tier)) returns back and back == tier

  words_are_plain(tier)
  words_back(tier, write_row(tier).split('-').list())
}

proof fn tier_is_plain(tier: Tier) {
  claim every c in write_tier(tier).bytes { is_plain(c) and c != '_' }
  claim write_tier(tier).size > 0 and (write_tier(tier)[0] == 'c') == (tier.first_column != 0)
}

proof fn tier_back(tier: Tier, text: Str) {
  require text == write_tier(tier)
  claim read_tier(text) returns back and back == tier

  row_back(tier)
  number_back(tier.first_column, :first_column, :overhang)
}

proof fn plan_is_plain(tiers: [Tier]) {
  require 1 <= tiers.size <= 3 and tiers[0].first_column == 0
  claim every c in write_plan(tiers).bytes { is_plain(c) }
  claim write_plan(tiers) != "" and not write_plan(tiers).starts_with("c")
  claim write_plan(tiers).parts('_') == tiers.map(write_tier)

  tier_is_plain(tiers[0])
  if tiers.size > 1 { tier_is_plain(tiers[1]) }
  if tiers.size > 2 { tier_is_plain(tiers[2]) }
  prove every text in tiers.map(write_tier) {
    every c in text.bytes { is_plain(c) and c != '_' }
  }

  join_adds_only_separators(tiers.map(write_tier), '_')
  split_undoes_join(tiers.map(write_tier), '_')
}

proof fn tiers_back(tiers: [Tier], texts: [Str]) {
  require 1 <= tiers.size <= 3 and texts.size == tiers.size
  require every i in 0..tiers.size {
    write_tier(tiers[i]) returns _ and write_tier(tiers[i]) == texts[i]
  }

  claim if read_tiers(texts) returns back { back == tiers }
  claim not read_tiers(texts) fails _

  prove every i in 0..tiers.size {
    (if read_tier(texts[i]) returns back { back == tiers[i] }) and not read_tier(texts[i]) fails _
  } by {
    tier_back(tiers[i], texts[i])
  }
}

proof fn plan_back(tiers: [Tier]) {
  require 1 <= tiers.size <= 3 and tiers[0].first_column == 0
  claim if read_plan(write_plan(tiers)) returns back { back == tiers }
  claim not read_plan(write_plan(tiers)) fails _

  plan_is_plain(tiers)
  tiers_back(tiers, write_plan(tiers).split('_').list())
}

proof fn plain_decodes_to_itself(text: [u8]) {
  require every c in text { is_plain(c) }
  claim url.form_decode(text) == text
  decreases text.size

  if text.size > 0 { plain_decodes_to_itself(text[1..]) }
}

proof fn one_field(name: Str, written: [u8], value: Str) {
  require name.size > 0 and every c in name.bytes { is_plain(c) }
  require not written.has('&') and url.form_decode(written) == value
  claim url.params_of(name + "=" + written) == [url.SpecParam { name, value }]

  plain_decodes_to_itself(name)
  parts_one(name + "=" + written, '&')
}

proof fn fields_join(left: [u8], right: [u8]) {
  claim url.params_of(left + "&" + right) == url.params_of(left) + url.params_of(right)

  parts_join(left, '&', right)
}

proof fn stones_are_plain(stones: [Weight]) {
  require stones.size <= 2
  claim every c in write_stones(stones).bytes { is_plain(c) }
}

proof fn fields_back(design: Design) {
  claim url.params_of(write(design))
    == [
      url.SpecParam { name: "plan", value: write_plan(design.tiers) },
      url.SpecParam { name: "frames", value: write_number(u8(design.frames)) },
    ]
      + (if design.stones.is_empty() {
        []
      } else {
        [url.SpecParam { name: "stones", value: write_stones(design.stones) }]
      })
      + (if design.name == "" { [] } else { [url.SpecParam { name: "name", value: design.name }] })

  (plan, frames) = (write_plan(design.tiers), write_number(u8(design.frames)))
  (stones, name) = (write_stones(design.stones), design.name.url_coded())
  plan_is_plain(design.tiers)
  stones_are_plain(design.stones)
  plain_decodes_to_itself(plan)
  url.decode_inverts_encode(design.name, true)
  url.form_decode_matches_strict(name)
  one_field("plan", plan, plan)
  one_field("frames", frames, frames)
  one_field("stones", stones, stones)
  one_field("name", name, design.name)
  two = "plan=" + plan + "&" + ("frames=" + frames)
  fields_join("plan=" + plan, "frames=" + frames)
  fields_join(two, "stones=" + stones)
  three = if design.stones.is_empty() { two } else { two + "&" + ("stones=" + stones) }
  fields_join(three, "name=" + name)
  prove write(design) == if design.name == "" { three } else { three + "&" + ("name=" + name) }
}

spec fn field(query: [u8], name: Str) -> List<u8>? {
  url.params_of(query).first_where(param => param.name == name)?.value
}

proof fn fields_are_found(design: Design) {
  claim field(write(design), "plan") == write_plan(design.tiers)
  claim field(write(design), "frames") == write_number(u8(design.frames))
  claim (field(write(design), "stones") else []) == write_stones(design.stones)
  claim (field(write(design), "name") else []) == design.name

  fields_back(design)
}
