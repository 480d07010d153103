// Why the search's answer is a shortest one. Any way to finish runs through steps that have been
// followed up until it meets one that has a lead, and that lead never overstates its length.
part of solver

spec fn is_true_step(start: Works, steps: [Step], index: Int) -> Bool {
  step = steps[index]
  holds(step.works) and is_same_bridge(start, step.works) and follows_on(start, steps, step)
}

spec fn follows_on(start: Works, steps: [Step], step: Step) -> Bool {
  (earlier, move) = step.came_by else return identical(step.works, start) and step.moves == 0
  earlier < steps.size
    and leads_to(steps[earlier].works, move, step.works)
    and step.moves == steps[earlier].moves + 1
}

spec fn is_true_lead(steps: [Step], lead: Lead) -> Bool {
  lead.step < steps.size
    and lead.moves == steps[lead.step].moves
    and lead.least_total == lead.moves + estimate(steps[lead.step].works)
}

spec fn has_reached(steps: [Step], works: Works, moves: Int) -> Bool {
  any step in steps { identical(step.works, works) and step.moves <= moves }
}

// A position is only passed over as known if a step reached it as soon, or if it collapses.
spec fn remembers_only_steps(
  start: Works,
  fewest_moves: Map<Position, Int>,
  steps: [Step],
) -> Bool {
  every works: Works {
    if is_same_bridge(start, works)
        and fewest_moves.get(position_of(works)) is some(fewest)
        and holds(works) {
      has_reached(steps, works, fewest)
    }
  }
}

spec fn has_tried(steps: [Step], step: Step, move: Move) -> Bool {
  every next: Works {
    if leads_to(step.works, move, next) and holds(next) { has_reached(steps, next, step.moves + 1) }
  }
}

spec fn is_followed_up(steps: [Step], step: Step) -> Bool {
  not is_complete(step.works) and every move: Move { has_tried(steps, step, move) }
}

spec fn has_lead(leads: [Lead], index: Int) -> Bool {
  any lead in leads { lead.step == index }
}

spec fn is_in_hand(trail: Trail, index: Int) -> Bool {
  has_lead(trail.leads.items(), index) or is_followed_up(trail.steps, trail.steps[index])
}

// Nothing has been taken away, and each new step has a lead.
spec fn extends(before: Trail, after: Trail) -> Bool {
  identical(after.start, before.start)
    and after.steps.size >= before.steps.size
    and (every index in 0..before.steps.size { identical(after.steps[index], before.steps[index]) })
    and every index in 0..after.steps.size {
      if index >= before.steps.size or has_lead(before.leads.items(), index) {
        has_lead(after.leads.items(), index)
      }
    }
}

spec fn is_empty_bay(works: Works, id: Int) -> Bool {
  works.plan.parts[id].arch is not none and works.stages[id] is :unbuilt
}

spec fn empty_bays(works: Works) -> Int {
  range_list(0, works.stages.size).count(id => is_empty_bay(works, id))
}

spec fn estimate(works: Works) -> Int {
  if is_complete(works) { 0 } else { 1 + empty_bays(works) }
}

proof fn a_move_has_one_result(works: Works, move: Move, next: Works) {
  require leads_to(works, move, next)
  claim every other: Works {
    if leads_to(works, move, other) { identical(other, next) }
  }
}

proof fn a_move_gains_at_most_one(works: Works, move: Move, next: Works) {
  require leads_to(works, move, next)
  claim estimate(works) <= estimate(next) + 1

  ids = range_list(0, works.stages.size)
  if move is :carry(:frame(_), :at(bay)) {
    count_differs_at(ids, bay, id => is_empty_bay(works, id), id => is_empty_bay(next, id))
  } else {
    count_same(ids, id => is_empty_bay(works, id), id => is_empty_bay(next, id))
  }
}

proof fn estimate_is_never_too_high(works: Works, moves: [Move]) {
  require finishes(works, moves)
  claim estimate(works) <= moves.size

  move = moves.first() else return
  prove every next: Works {
    if leads_to(works, move, next) and finishes(next, moves[1..]) { estimate(works) <= moves.size }
  } by {
    estimate_is_never_too_high(next, moves[1..])
    a_move_gains_at_most_one(works, move, next)
  }
}

spec fn has_lead_within(trail: Trail, total: Int) -> Bool {
  any lead in trail.leads.items() { lead.least_total <= total }
}

proof fn a_finish_meets_a_lead(trail: Trail, works: Works, made: Int, moves: [Move]) {
  require every index in 0..trail.steps.size { is_in_hand(trail, index) }
  require has_reached(trail.steps, works, made) and finishes(works, moves)
  claim has_lead_within(trail, made + moves.size)
  decreases moves.size

  estimate_is_never_too_high(works, moves)
  index =
    trail.steps.find_where(step => identical(step.works, works) and step.moves <= made) else return
  if has_lead(trail.leads.items(), index) { return }
  move = moves[0]

  // This step has been followed up, so the next position on the way has been reached too.
  prove every next: Works {
    if leads_to(works, move, next) and finishes(next, moves[1..]) {
      has_lead_within(trail, made + moves.size)
    }
  } by {
    a_finish_meets_a_lead(trail, next, made + 1, moves[1..])
  }
}

proof fn no_finish_beats_the_leads(trail: Trail) {
  require if holds(trail.start) { has_reached(trail.steps, trail.start, 0) }
  require every index in 0..trail.steps.size { is_in_hand(trail, index) }
  claim every moves: List<Move> {
    if finishes(trail.start, moves) {
      trail.leads.size > 0 and trail.leads.items()[0].least_total <= moves.size
    }
  }

  // Every finish meets a lead that's no longer than it, and the heap's first lead is the shortest.
  heap_root_is_minimum(trail.leads.items(), is_more_promising)
  prove every moves: List<Move> {
    if finishes(trail.start, moves) { has_lead_within(trail, moves.size) }
  } by {
    a_finish_meets_a_lead(trail, trail.start, 0, moves)
  }
}

proof fn covers_every_carry(works: Works, pieces: [Piece], places: [Place]) {
  require places.size == works.stages.size + 1 and places[works.stages.size] == :yard
  require every id in 0..works.stages.size { places[id] == :at(id) }
  require every place in places { pieces.has(:frame(place)) }
  require pieces.size == places.size + works.stones.size
  require every index in 0..works.stones.size { pieces[places.size + index] == :stone(index) }
  claim every piece: Piece, to: Place {
    if is_allowed(works, :carry(piece, to)) { pieces.has(piece) and places.has(to) }
  }

  prove every place: Place {
    if place is :yard or (place is :at(id) and id < works.stages.size) { places.has(place) }
  } by {
    prove places[if place is :at(id) { id } else { works.stages.size }] == place
  }

  prove every index in 0..works.stones.size { pieces.has(:stone(index)) }
}
