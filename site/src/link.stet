// Writes a design as the query of a link, and reads it back.
import url
import ./design { Design, Flaw }
import ./drafting { Bay, Tier }
import ./plan { Shape, Weight }

part proofs/link

pub table Garble | message: Str {
  no_plan        | "It has no plan."
  no_frames      | "It doesn't say how many frames there are."
  first_column   | "A tier's first column has to be c and a whole number."
  pier           | "A pier's weight has to be a whole number."
  bay            | "A bay has to be p, r or f and a span, such as r1."
  open_end       | "A tier has to end with a pier's weight."
  frames         | "The number of frames has to be a whole number."
  stones         | "The stones have to be whole numbers, with a comma between them."
}

pub type Reading = design(Design) | refused(reason: Text)

table letter_for(shape: Shape) -> Str {
  :pointed => "p"
  :round   => "r"
  :flat    => "f"
}

// The query has no "?" before it.
pub fn write(design: Design) -> Text {
  (plan, stones) = (write_plan(design.tiers), write_stones(design.stones))
  var query = "plan={plan}&frames={design.frames}"
  if not design.stones.is_empty() { query += "&stones={stones}" }
  if design.name != "" { query += "&name={design.name.percent_encode()}" }
  query
}

fn write_plan(tiers: [Tier]) -> Text {
  claim every tier in tiers { write_tier(tier) returns _ }

  tiers.map(write_tier).join("_")
}

fn write_tier(tier: Tier) -> Text {
  if tier.first_column == 0 { return write_row(tier) }
  "c{write_number(tier.first_column)}-{write_row(tier)}"
}

fn write_row(tier: Tier) -> Text { row_words(tier).join("-") }

fn row_words(tier: Tier) -> List<Text> {
  List.filled_by(2 * tier.bays.size + 1, i => {
    if i % 2 == 0 { write_number(tier.piers[i / 2]) } else { write_bay(tier.bays[i / 2]) }
  })
}

fn write_bay(bay: Bay) -> Text { "{letter_for(bay.shape)}{bay.span}" }

fn write_stones(stones: [Weight]) -> Text { stones.map(write_number).join(",") }

fn write_number(number: u8) -> Text { "{number}" }

// What a design's moves and best score are saved under. No level's slug has a "=" in it.
pub fn key_for(design: Design) -> Text { write(design.essence()) }

pub fn read(query: Str) -> Reading {
  Reading.design(read_design(query)) catch e {
    match e {
      Garble(garble) => :refused(garble.message)
      Flaw(flaw) => :refused(flaw.message)
    }
  }
}

fn read_design(query: Str) -> Design {
  Design(
    read_plan(url.find_param(query, "plan") else ""),
    read_number(url.find_param(query, "frames") else fail Garble.no_frames, :frames, :frame_count),
    read_stones(url.find_param(query, "stones") else ""),
    url.find_param(query, "name") else "",
  )
}

fn read_plan(text: Str) -> List<Tier> {
  if text == "" { fail Garble.no_plan }
  if text.starts_with("c") { fail Flaw.ground_shift }
  read_tiers(text.split('_').list())
}

fn read_tiers(texts: [Str]) -> List<Tier> {
  claim if fails {
    any i in 0..texts.size { read_tier(texts[i]) fails _ }
  }

  claim if succeeds {
    result.size == texts.size and every i in 0..texts.size {
      read_tier(texts[i]) returns _ and read_tier(texts[i]) == result[i]
    }
  }

  var tiers = List<Tier>()
  for text in texts { tiers.push(read_tier(text)) }
  tiers
}

fn read_tier(text: Str) -> Tier {
  if text == "" { fail Flaw.empty_tier }
  rest = text.strip_prefix("c") else return read_row(0, text)
  (column, row) = rest.cut('-')
  first_column = read_number(column, :first_column, :overhang)
  read_row(first_column, row else fail Garble.open_end)
}

fn read_row(first_column: u8, text: Str) -> Tier {
  read_words(first_column, text.split('-').list())
}

fn read_words(first_column: u8, words: [Str]) -> Tier {
  claim every tier: Tier {
    if tier.first_column == first_column and is_read_as(words, tier) { succeeds and result == tier }
  }

  var piers = List<Weight>(), bays = List<Bay>()
  for i in 0..words.size / 2 {
    invariant piers.size == i and bays.size == i
    invariant every tier: Tier {
      if is_read_as(words, tier) {
        every k in 0..i { piers[k] == tier.piers[k] and bays[k] == tier.bays[k] }
      }
    }

    piers.push(read_pier(words[2 * i]))
    bays.push(read_bay(words[2 * i + 1]))
  }

  if words.size % 2 == 0 { fail Garble.open_end }
  piers.push(read_pier(words[words.size - 1]))
  Tier { first_column, piers, bays }
}

fn read_pier(word: Str) -> Weight { read_number(word, :pier, :pier_weight) }

fn read_bay(word: Str) -> Bay {
  for shape in Shape.all {
    if word.strip_prefix(letter_for(shape)) is some(span) {
      return Bay { shape, span: read_number(span, :bay, :span) }
    }
  }

  fail Garble.bay
}

fn read_stones(text: Str) -> List<Weight> {
  if text == "" { return [] }
  text.split(',').list().map(word => read_number(word, :stones, :stone_weight))
}

// Every limit is below 256, so a number that's too large for a byte has broken its own.
fn read_number(word: Str, if_garbled: Garble, if_huge: Flaw) -> u8 {
  if word == "" or not word.bytes.all(byte => byte.is_digit()) { fail if_garbled }
  u8.of(word.parse_digits(10) else fail if_huge) else fail if_huge
}
