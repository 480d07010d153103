// The rules of moving, as README.md gives them. The claims in works.stet hold the code to these, so
// nothing here may call that code, or one slip would change both.
import ./plan { Part, PartId }
import ./stage { Stage }
import ./works { Move, Place, Stone, Works }

pub spec fn frames_in_use(stages: [Stage]) -> Int { stages.count(stage => stage is :framed(_)) }

pub spec fn is_built_pier(parts: [Part], stages: [Stage], id: Int) -> Bool {
  id < stages.size and parts[id].arch is none and stages[id] is :standing
}

pub spec fn is_allowed(works: Works, move: Move) -> Bool {
  match move {
    :wait => any stage in works.stages { stage is :framed(moves) and moves > 0 }
    :carry(:frame(from), to) =>
      from != to and has_free_frame(works, from) and takes_frame(works, from, to)
    :carry(:stone(index), to) => index < works.stones.size
      and works.stones[index].place != to
      and if to is :at(id) { is_built_pier(works.plan.parts, works.stages, id) }
  }
}

spec fn has_free_frame(works: Works, place: Place) -> Bool {
  match place {
    :yard => frames_in_use(works.stages) < works.frames
    :at(id) => id < works.stages.size and works.stages[id] is :framed(0)
  }
}

// An empty bay takes a frame if its floor is the ground or a free arch, even one that this frees.
spec fn takes_frame(works: Works, from: Place, to: Place) -> Bool {
  :at(id) = to else return true
  id < works.stages.size
    and works.plan.parts[id].arch is not none
    and works.stages[id] is :unbuilt
    and if works.plan.parts[id].base is some(floor) {
      works.stages[floor] is :standing or from == :at(floor)
    }
}

// A frame frees the arch that it leaves, and raises an arch and its two piers where it goes. The
// other keystones come down by a step, and nothing else changes.
pub spec fn stage_after(works: Works, move: Move, id: PartId) -> Stage {
  if move is :carry(:frame(:at(left)), _) and left == id { return :standing }
  if move is :carry(:frame(_), :at(bay)) and works.plan.parts[bay].arch is some(arch) {
    if id == bay { return :framed(keystone_delay(works.plan.parts[bay].span)) }
    if id == arch.left or id == arch.right { return :standing }
  }

  if works.stages[id] is :framed(moves) and moves > 0 { return :framed(u8(moves - 1)) }
  works.stages[id]
}

spec fn keystone_delay(span: u8) -> u8 {
  if span <= 1 { 0 } else { u8(span - 1) }
}

// Only the stone that's carried moves, and none changes its weight.
pub spec fn stone_after(works: Works, move: Move, index: Int) -> Stone {
  stone = works.stones[index]
  if move is :carry(:stone(carried), to) and carried == index {
    Stone { weight: stone.weight, place: to }
  } else {
    stone
  }
}

pub spec fn is_same_bridge(a: Works, b: Works) -> Bool {
  identical(a.plan, b.plan) and a.frames == b.frames
}

// Whether a move is allowed, and turns `works` into `next`.
pub spec fn leads_to(works: Works, move: Move, next: Works) -> Bool {
  is_allowed(works, move)
    and is_same_bridge(works, next)
    and (every id in 0..works.stages.size { next.stages[id] == stage_after(works, move, id) })
    and next.stones.size == works.stones.size
    and every index in 0..works.stones.size {
      next.stones[index] == stone_after(works, move, index)
    }
}
