// What the page says about a bridge.
import ./collapse { Collapse }
import ./design { Flaw }
import ./forces { Forces, first_to_give_way, forces_in, overpowered_piers }
import ./hints { Hint }
import ./plan { PartId }
import ./thrust { thrust }
import ./verdict { Verdict }
import ./works { Move, Piece, Place, Works, moves_to_key }

pub fn place_name(works: Works, place: Place) -> Text {
  if place is :at(id) { works.plan.parts[id].title() } else { "the yard" }
}

// Equal stones are told apart by where they are. If they're in the same place, either will do.
pub fn stone_name(works: Works, index: Size) -> Text {
  stone = works.stones[index]
  name = "stone of {stone.weight}"
  if works.stones.count(other => other.weight == stone.weight) == 1 { return name }
  "{name} {if stone.place is :yard { "in" } else { "on" }} {place_name(works, stone.place)}"
}

// What to do next with empty hands.
pub fn next_step(works: Works) -> Text {
  if works.stages.has(:framed(0)) {
    "A keystone is in. Pick up its frame when the piers can take the thrust."
  } else if works.refusal(:wait) is none {
    "A keystone is on its way down. Make another move, or wait."
  } else {
    "Choose a dotted bay to set a frame there."
  }
}

pub fn where_to_put(piece: Piece) -> Text {
  match piece {
    :frame(:yard) => "Put the frame in an empty bay."
    :frame(_) => "Move the frame to an empty bay or the yard. That frees its arch."
    :stone(_) => "Put the stone on a pier, or in the yard."
  }
}

// The sum behind a part's arrows.
pub fn explain(works: Works, forces: Forces, id: PartId) -> Text {
  (part, load) = (works.plan.parts[id], forces.loads[id])
  arch = part.arch else return explain_pier(works, forces, id)
  name = "The {arch.shape.name} arch {part.name}"
  match works.stages[id] {
    :unbuilt =>
      "{name} will weigh {part.weight} and push {thrust(arch.shape, part.weight)} each way. "
        + "Its keystone drops {delay(moves_to_key(part))}."
    :framed(_) => "{name} rests its {load} on the frame. Once freed, it pushes {thrust(arch.shape, load)} each way."
    :standing => "{name} carries {load} and pushes {thrust(arch.shape, load)} each way."
      + passing_on(forces.pushes[id])
  }
}

fn explain_pier(works: Works, forces: Forces, id: PartId) -> Text {
  (pier, push) = (works.plan.parts[id], forces.pushes[id])
  if works.stages[id] is :unbuilt {
    return "Pier {pier.name} will weigh {pier.weight}. It rises with the first frame beside it."
  }

  balance = if push == 0 { "It's in balance." } else { "It's pushed {sideways(push)}." }
  "Pier {pier.name} carries {forces.loads[id]}, so it resists {forces.resistance(id)}. {balance}"
    + handed_down(works, forces, id)
}

fn handed_down(works: Works, forces: Forces, pier: PartId) -> Text {
  above = works.plan.pier_above(pier) else return ""
  if forces.pushes[above] == 0 { return "" }
  " That counts {sideways(forces.pushes[above])} from {works.plan.parts[above].title()}."
}

pub fn sideways(push: Int) -> Text {
  if push < 0 { "{-push} to the left" } else { "{push} to the right" }
}

fn passing_on(push: Int) -> Text {
  if push == 0 { "" } else { " It also passes on {sideways(push)} from above." }
}

fn delay(moves: Int) -> Text {
  if moves == 0 { "at once" } else { "after {moves.with_noun("more move", "more moves")}" }
}

pub fn warning(works: Works, forces: Forces) -> Text? {
  pier = try first_to_give_way(works)
  "Pier {works.plan.parts[pier].name} would give way, with a thrust of {forces.pushes[pier].abs()} "
    + "where it resists {forces.resistance(pier)}."
}

pub fn blame(works: Works, collapse: Collapse) -> Text {
  (forces, pier) = (forces_in(works), collapse.first)
  "Pier {works.plan.parts[pier].name} gave way first. It was pushed {sideways(forces.pushes[pier])}, "
    + "and its load of {forces.loads[pier]} resists only {forces.resistance(pier)}."
}

pub fn aftermath(works: Works, collapse: Collapse) -> Text {
  if collapse.later.is_empty() {
    return "More weight on it, or a push from the other side, would help."
  }

  // One move can push several piers too hard, and then the first one's fall isn't all to blame.
  forces = forces_in(works)
  opening = if collapse.later.any(pier => forces.excess(pier) > 0) {
    "Next went"
  } else {
    "That unbalanced"
  }

  names = collapse.later.map(pier => {
    works.plan.parts[pier].title()
      + if forces.excess(pier) > 0 { " (already beyond its limit)" } else { "" }
  })

  "{opening} {names.join(", and then ")}."
}

// How a finished bridge would fare without stones.
pub fn assess(finished: Works) -> Text {
  forces = forces_in(finished)
  tags = overpowered_piers(finished).map(pier => {
    "{finished.plan.parts[pier].name} {forces.pushes[pier].abs()}/{forces.resistance(pier)}"
  })

  match tags {
    [] => "Finished and without stones, every pier holds."
    [tag] => "Finished and without stones, one pier is beyond its limit: {tag}."
    else =>
      "Finished and without stones, {tags.size} piers are beyond their limits: {tags.join(", ")}."
  }
}

pub fn refuse(flaws: [Flaw]) -> Text {
  "That can't be done. {flaws.map(flaw => flaw.message).join(" ")}"
}

pub fn verdict_label(verdict: Verdict?) -> Text {
  match verdict {
    none => "checking…"
    some(:par(par)) => "par {par}"
    some(:impossible) => "can't be finished"
    some(:too_large) => "too large to check"
  }
}

pub fn appraise(moves: Int, verdict: Verdict?) -> Text {
  some(:par(par)) = verdict else return "There are no stars until its par is known."
  if moves <= par { return "No mason could do it in fewer moves." }
  "It can be done with {(moves - par).with_noun("move", "moves")} fewer."
}

pub fn advise(works: Works, hint: Hint, verdict: Verdict?) -> Text {
  match hint {
    :thinking => "The master mason is thinking…"
    :hopeless if verdict == :impossible => "This bridge can't be finished, even from the start."
    :hopeless => "This bridge can't be finished from here. Undo a move, and ask again."
    :too_large => "This bridge is too large to check from here. Build a little more, and ask again."
    :make(move, 1) => "{instruction(works, move)}. That finishes the bridge."
    :make(move, moves_left) =>
      "{instruction(works, move)}. You can finish in {moves_left} more moves."
  }
}

fn instruction(works: Works, move: Move) -> Text {
  match move {
    :wait => "Wait for the keystone"
    :carry(:frame(from), to) =>
      "Move a frame from {place_name(works, from)} to {place_name(works, to)}"
    :carry(:stone(index), to) => "Move the {stone_name(works, index)} to {place_name(works, to)}"
  }
}
