// A short way for tests to write moves. "yard>AB" carries a frame from the yard to bay AB, "4>C"
// carries the stone that weighs 4 to pier C, and "wait" waits.
import ./design { Design }
import ./drafting { Tier, plan_for }
import ./levels { levels }
import ./link
import ./plan { Weight }
import ./works { Move, Place, Works }

pub fn works_for(tiers: [Tier], frames: Size = 1, stones: [Weight] = []) -> Works {
  Works(plan_for(tiers) else panic("the plan was refused"), frames, stones)
}

pub fn bridge(slug: Str) -> Works {
  (levels.first_where(level => level.slug == slug) else panic("no such bridge")).start()
}

pub fn design_at(query: Str) -> Design {
  :design(design) = link.read(query) else panic("the link was refused")
  design
}

fn read_place(works: Works, name: Str) -> Place {
  if name == "yard" { return :yard }
  :at(works.plan.parts.find_where(part => part.name == name) else panic("no such part"))
}

pub fn read_move(works: Works, word: Str) -> Move {
  (from, some(to)) = word.cut('>') else return :wait
  weight = from.to_int() else return :carry(:frame(read_place(works, from)), read_place(works, to))
  index = works.stones.find_where(stone => stone.weight == weight) else panic("no such stone")
  :carry(:stone(index), read_place(works, to))
}

pub fn play(start: Works, moves: Str) -> Works {
  var works = start
  for word in moves.words() {
    works = works.after(read_move(works, word)) else panic("a move was refused")
  }

  works
}
