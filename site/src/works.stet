// A bridge that's being built, and the moves that change it.
import json { Json }
import ./plan { Part, PartId, Plan, Weight }
import ./rules { frames_in_use, is_allowed, is_built_pier, stage_after, stone_after }
import ./stage { Stage, has_footing, is_held_up, is_supported }

// Frames go in bays and stones go on piers. Those that aren't in use are in the yard.
pub type Place = yard | at(PartId)

// Frames are all alike, so one is known by where it is. A stone is known by its index.
pub type Piece = frame(Place) | stone(Size)

pub type Move = carry(piece: Piece, to: Place) | wait
pub Move is Json

pub data Stone { weight: Weight, place: Place }

pub table Refusal     | message: Str {
  no_such_piece       | "There's nothing like that to move."
  no_spare_frame      | "Every frame is in use. Take one from an arch whose keystone is in."
  no_keystone         | "That frame has to stay until its keystone drops."
  already_there       | "It's already there."
  not_an_empty_bay    | "A frame can only go in an empty bay, or back to the yard."
  no_floor            | "A frame can't stand there until the arch below is free."
  not_a_pier          | "A stone can only go on a pier that's been built, or back to the yard."
  nothing_to_wait_for | "No keystone is on its way down."
}

pub type Works {
  pub readonly plan: Frozen<Plan>,
  pub readonly frames: Size,
  pub readonly stages: List<Stage>,
  pub readonly stones: List<Stone>,
}
  claim is_supported(@plan.value, @stages)
  // No more frames are ever in use than the builders own.
  claim frames_in_use(@stages) <= @frames
  claim every stone in @stones {
    if stone.place is :at(id) { is_built_pier(@plan.parts, @stages, id) }
  }

fn is_framed(stage: Stage) -> Bool { stage is :framed(_) }

fn can_hold_stone(parts: [Part], stages: [Stage], place: Place) -> Bool {
  :at(id) = place else return true
  id < stages.size and stages[id] is :standing and parts[id].is_pier()
}

// At first only the lowest piers stand, and every piece is in the yard.
pub fn Works.new(take plan: Plan, frames: Size, stones: [Weight]) -> Works {
  claim identical(result.plan.value, plan) and result.frames == frames
  claim every id, part in plan.parts {
    result.stages[id] == if part.arch is none and part.base is none { :standing } else { :unbuilt }
  }

  claim result.stones.size == stones.size and every index, stone in result.stones {
    stone.weight == stones[index] and stone.place is :yard
  }

  stages = plan.parts.map(first_stage)
  Works {
    plan: Frozen.of(plan),
    frames,
    stages,
    stones: stones.map(weight => Stone { weight, place: :yard }),
  }
}

// The bridge with every arch free and no stones on it, whether or not that can stand.
pub fn Works.finished(take plan: Plan) -> Works {
  claim identical(result.plan.value, plan) and result.stones.is_empty()
  claim every stage in result.stages { stage is :standing }

  stages = List.filled(plan.parts.size, Stage.standing)
  Works { plan: Frozen.of(plan), frames: 0, stages, stones: [] }
}

fn first_stage(part: Part) -> Stage {
  if part.is_pier() and part.base is none { :standing } else { :unbuilt }
}

pub fn Works.spare_frames(self) -> Int {
  claim result == @frames - frames_in_use(@stages) and result >= 0

  @frames - @stages.count(is_framed)
}

pub fn Works.is_finished(self) -> Bool { @stages.all(stage => stage is :standing) }

pub fn Works.refusal_to_lift(self, piece: Piece) -> Refusal? {
  match piece {
    :stone(index) => if index < @stones.size { none } else { :no_such_piece }
    :frame(:yard) => if @spare_frames() > 0 { none } else { :no_spare_frame }
    :frame(:at(id)) => match @stages.get(id) {
      some(:framed(0)) => none
      some(:framed(_)) => :no_keystone
      else => :no_such_piece
    }
  }
}

// Says why a move can't be made. One that brings the bridge down is allowed.
pub fn Works.refusal(self, move: Move) -> Refusal? {
  claim (result is none) == is_allowed(self, move)

  :carry(piece, to) = move else {
    return if @stages.any(stage => stage is :framed(1..=255)) { none } else { :nothing_to_wait_for }
  }

  if @refusal_to_lift(piece) is some(refusal) { return refusal }
  if @place_of(piece) == to { return :already_there }
  match piece {
    :stone(_) => if can_hold_stone(@plan.parts, @stages, to) { none } else { :not_a_pier }
    :frame(from) => @refusal_to_frame(from, to)
  }
}

pub fn Works.place_of(self, piece: Piece) -> Place {
  match piece {
    :frame(place) => place
    :stone(index) => @stones[index].place
  }
}

// A frame can go on top of the very arch that it's taken from.
fn Works.refusal_to_frame(self, from: Place, to: Place) -> Refusal? {
  :at(id) = to else return none
  if @stages.get(id) is not some(:unbuilt) or @plan.parts[id].is_pier() { return :not_an_empty_bay }
  floor = @plan.parts[id].base else return none
  if @stages[floor] is :standing or from == :at(floor) { none } else { :no_floor }
}

// Returns the works as they'd be after a move, or none if it's refused.
pub fn Works.after(self, move: Move) -> Works? {
  claim (result is not none) == is_allowed(self, move)
  claim if result is some(next) {
    every id in 0..@stages.size { next.stages[id] == stage_after(self, move, id) }
  }

  claim if result is some(next) {
    next.stones.size == @stones.size
      and every index in 0..@stones.size { next.stones[index] == stone_after(self, move, index) }
  }

  // No frame is lost or gained on the way.
  claim if result is some(next) {
    frames_in_use(next.stages)
      == frames_in_use(@stages)
        + (if move is :carry(:frame(:yard), _) { 1 } else { 0 })
        - (if move is :carry(:frame(_), :yard) { 1 } else { 0 })
  }

  claim if result is some(next) {
    next.frames == @frames and identical(next.plan, @plan) and every id in 0..@stages.size {
      is_fair_step(@plan.parts[id], @stages[id], next.stages[id])
    }
  }

  if @refusal(move) is not none { return none }
  var stages = @stages.map(lower_keystone), stones = @stones
  prove stages.count(is_framed) == @stages.count(is_framed)
  prove is_supported(@plan.value, stages)
  match move {
    :wait => {}
    :carry(:stone(index), to) => stones[index].place = to
    :carry(:frame(from), to) => {
      if from is :at(id) { stages[id] = :standing }
      prove is_supported(@plan.value, stages)
      if to is :at(id) { set_frame(@plan.value, edit stages, id) }
    }
  }

  Works { plan: @plan, frames: @frames, stages, stones }
}

// An arch stands only after it has been framed and its keystone has dropped, and then it stays.
spec fn is_fair_step(part: Part, before: Stage, after: Stage) -> Bool {
  match before {
    :unbuilt => part.arch is none or after is not :standing
    :framed(0) => after is :framed(0) | :standing
    :framed(moves) => after is :framed(fewer) and fewer == moves - 1
    :standing => after is :standing
  }
}

fn lower_keystone(stage: Stage) -> Stage {
  if stage is :framed(moves) and moves > 0 { :framed(moves - 1) } else { stage }
}

// A narrow arch's keystone drops at once, and each further column of span takes one more move.
pub fn moves_to_key(part: Part) -> u8 { max(part.span, 1) - 1 }

// An upper pier is raised along with the first arch that needs it.
fn set_frame(plan: Plan, edit stages: List<Stage>, id: PartId) {
  arch = plan.parts[id].arch else panic("a frame was set on a pier")
  stages[arch.left] = :standing
  stages[arch.right] = :standing
  stages[id] = :framed(moves_to_key(plan.parts[id]))
}

// Returns what's left once a part has fallen, along with all that rested on it.
pub fn Works.without(self, fallen: PartId) -> Works {
  claim identical(result.plan, @plan) and result.frames == @frames

  // A part is gone if it's the one that fell or something that it needs is gone, and otherwise it's
  // just as it was. Each part only needs earlier ones, so that settles them all.
  claim every id, part in @plan.parts {
    result.stages[id]
      == if id != fallen and is_held_up(part, result.stages) { @stages[id] } else { :unbuilt }
  }

  // A stone falls with its pier, and not otherwise.
  claim result.stones == @stones.filter(stone => if stone.place is :at(pier) {
    result.stages[pier] is :standing
  } else {
    true
  })

  var stages = copy @stages
  for id, part in @plan.parts {
    invariant every below in 0..id { has_footing(@plan.parts[below], stages, stages[below]) }

    if id == fallen or not has_footing(part, stages, stages[id]) { stages[id] = :unbuilt }
  }

  stones = @stones.filter(stone => can_hold_stone(@plan.parts, stages, stone.place))
  Works { plan: @plan, frames: @frames, stages, stones }
}
