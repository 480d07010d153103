// Writes a design as the query of a link, and reads it back.
import url
import ./design { Design, Flaw }
import ./drafting { Bay, Tier }
import ./plan { Shape, Weight }

pub table Garble | message: Str {
  no_plan        | "It has no plan."
  no_frames      | "It doesn't say how many frames there are."
  first_column   | "A tier's first column has to be c and a whole number."
  pier           | "A pier's weight has to be a whole number."
  bay            | "A bay has to be p, r or f and a span, such as r1."
  open_end       | "A tier has to end with a pier's weight."
  frames         | "The number of frames has to be a whole number."
  stones         | "The stones have to be whole numbers, with a comma between them."
}

pub type Reading = design(Design) | refused(reason: Text)

table letter_for(shape: Shape) -> Str {
  :pointed => "p"
  :round   => "r"
  :flat    => "f"
}

// The query has no "?" before it.
pub fn write(design: Design) -> Text {
  var query = "plan={design.tiers.map(write_tier).join("_")}&frames={design.frames}"
  if not design.stones.is_empty() {
    query += "&stones={design.stones.map(weight => "{weight}").join(",")}"
  }

  if design.name != "" { query += "&name={design.name.percent_encode()}" }
  query
}

fn write_tier(tier: Tier) -> Text {
  var text = if tier.first_column == 0 { "" } else { "c{tier.first_column}-" }
  for i, bay in tier.bays { text += "{tier.piers[i]}-{letter_for(bay.shape)}{bay.span}-" }
  text + "{tier.piers[tier.bays.size]}"
}

// What a design's moves and best score are saved under. No level's slug has a "=" in it.
pub fn key_for(design: Design) -> Text { write(design.essence()) }

pub fn read(query: Str) -> Reading {
  Reading.design(read_design(query)) catch e {
    match e {
      Garble(garble) => :refused(garble.message)
      Flaw(flaw) => :refused(flaw.message)
    }
  }
}

fn read_design(query: Str) -> Design {
  plan = url.find_param(query, "plan") else ""
  if plan == "" { fail Garble.no_plan }
  var tiers = List<Tier>()
  for text in plan.split('_') { tiers.push(read_tier(text, is_lowest: tiers.is_empty())) }
  frames = url.find_param(query, "frames") else fail Garble.no_frames
  Design(
    tiers,
    read_number(frames, :frames, :frame_count),
    read_stones(url.find_param(query, "stones") else ""),
    url.find_param(query, "name") else "",
  )
}

fn read_tier(text: Str, is_lowest: Bool) -> Tier {
  if text == "" { fail Flaw.empty_tier }
  var words = text.split('-').list(), first_column: u8 = 0
  if words[0].strip_prefix("c") is some(column) {
    if is_lowest { fail Flaw.ground_shift }
    first_column = read_number(column, :first_column, :overhang)
    _ = words.remove(0)
  }

  var piers = List<Weight>(), bays = List<Bay>()
  for i, word in words {
    if i % 2 == 0 {
      piers.push(read_number(word, :pier, :pier_weight))
    } else {
      bays.push(read_bay(word))
    }
  }

  if piers.size != bays.size + 1 { fail Garble.open_end }
  Tier { first_column, piers, bays }
}

fn read_bay(word: Str) -> Bay {
  for shape in Shape.all {
    if word.strip_prefix(letter_for(shape)) is some(span) {
      return Bay { shape, span: read_number(span, :bay, :span) }
    }
  }

  fail Garble.bay
}

fn read_stones(text: Str) -> List<Weight> {
  var stones = List<Weight>()
  if text == "" { return stones }
  for word in text.split(',') { stones.push(read_number(word, :stones, :stone_weight)) }
  stones
}

// Every limit is below 256, so a number that's too large for a byte has broken its own.
fn read_number(word: Str, if_garbled: Garble, if_huge: Flaw) -> u8 {
  if word == "" or not word.bytes.all(byte => byte.is_digit()) { fail if_garbled }
  u8.of(word.parse_digits(10) else fail if_huge) else fail if_huge
}
