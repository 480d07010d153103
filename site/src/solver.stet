// Finds the shortest way to finish a bridge, by A* search. It works a little at a time, so that the
// page can stay responsive.
import ./forces { first_to_give_way }
import ./rules { is_allowed, is_same_bridge, leads_to }
import ./stage { Stage }
import ./works { Move, Piece, Place, Stone, Works }

part proofs/solver

// The search gives up once it has reached more safe positions than this. Swapping two equal stones
// makes another position here, so it's twice the 20,000 that a design is always checked up to.
const most_positions = 40_000

// This many leads take a few milliseconds to follow.
pub const effort_between_pauses = 60

pub type Answer = solved(List<Move>) | hopeless | too_large

// `came_by` has the index of the step before this one, and the move from there.
type Step { works: Works, moves: Size, came_by: (Size, Move)? }

// All that a move can change.
data Position { stages: List<Stage>, stones: List<Stone> }

type Lead { least_total: Int, moves: Size, step: Size }

// The positions that have been reached without a collapse, and the leads that are still to follow.
type Trail {
  start: ProofOnly<Works>,
  steps: List<Step> = [],
  leads: Heap<Lead> = Heap(),
  fewest_moves: Map<Position, Int> = Map(),
  safe: Set<Position> = Set(),
}
  claim every index in 0..@steps.size { is_true_step(@start, @steps, index) }
  claim every lead in @leads.items() { is_true_lead(@steps, lead) }
  claim is_heap(@leads.items(), is_more_promising)
  claim remembers_only_steps(@start, @fewest_moves, @steps)
  claim every position in @safe {
    any step in @steps { position_of(step.works) == position }
  }

// No way to finish is ever overlooked, since each step has either been followed up or has a lead.
pub type Search { trail: Trail }
  claim if holds(@trail.start) { has_reached(@trail.steps, @trail.start, 0) }
  claim every index in 0..@trail.steps.size { is_in_hand(@trail, index) }

spec fn holds(works: Works) -> Bool { first_to_give_way(works) is none }

// Whether the rules allow these moves, no pier gives way during them, and they finish the bridge.
pub spec fn finishes(works: Works, moves: [Move]) -> Bool {
  if not holds(works) { return false }
  move = moves.first() else return is_complete(works)
  any next: Works { leads_to(works, move, next) and finishes(next, moves[1..]) }
}

spec fn is_complete(works: Works) -> Bool {
  every stage in works.stages { stage is :standing }
}

pub spec fn Search.start(self) -> Works { @trail.start }

pub fn Search.new(start: Works) -> Search {
  claim identical(result.trail.start, start)

  var trail = Trail { start: proof_only(start) }
  trail.consider(Step { works: start, moves: 0, came_by: none })
  Search { trail }
}

// Follows up to `effort` leads, and returns none if there's more to do.
pub fn Search.advance(edit self, effort: Int) -> Answer? {
  spec start = old @trail.start
  claim identical(@trail.start, start)
  claim if result is some(:solved(best)) { finishes(start, best) }
  claim if result is some(:solved(best)) {
    every moves: List<Move> {
      if finishes(start, moves) { best.size <= moves.size }
    }
  }

  claim if result is some(:hopeless) {
    every moves: List<Move> { not finishes(start, moves) }
  }

  // Each of those is the position of a step, which was reached by the rules without a collapse.
  claim if result is some(:too_large) { @trail.safe.size > 40_000 }

  for _ in 0..effort {
    proof no_finish_beats_the_leads(@trail)
    lead = copy @trail.leads.peek() else return :hopeless
    if @trail.steps[lead.step].works.is_finished() { return :solved(@trail.moves_to(lead.step)) }
    if @trail.safe.size > most_positions { return :too_large }
    @trail.follow_best_lead()
  }

  none
}

fn Trail.follow_best_lead(edit self) {
  proved require @leads.size > 0 and not is_complete(@steps[@leads.items()[0].step].works)
  proved require every index in 0..@steps.size { is_in_hand(self, index) }
  claim identical(@start, old @start)
  claim @steps.size >= old @steps.size and identical(@steps[..old @steps.size], (old @steps)[..])
  claim every index in 0..@steps.size { is_in_hand(self, index) }

  lead = @leads.pop(is_more_promising) else panic("there was no lead to follow")
  works = copy @steps[lead.step].works
  moves = legal_moves(works)
  spec popped = self
  for done, move in moves {
    invariant extends(popped, self)
    invariant every i in 0..done { has_tried(@steps, @steps[lead.step], moves[i]) }

    next = works.after(move) else panic("a legal move was refused")
    proof a_move_has_one_result(works, move, next)
    @consider(Step { works: next, moves: lead.moves + 1, came_by: (lead.step, move) })
  }
}

fn Trail.consider(edit self, take step: Step) {
  proved require is_same_bridge(@start, step.works) and follows_on(@start, @steps, step)
  claim extends(old self, self)
  claim if holds(step.works) { has_reached(@steps, step.works, step.moves) }

  position = position_of(step.works)
  if @fewest_moves.get(position) is some(fewest) and fewest <= step.moves { return }
  @fewest_moves[position] = step.moves
  if first_to_give_way(step.works) is not none { return }
  @safe.add(position)
  least_total = step.moves + least_moves_left(step.works)
  @leads.push(Lead { least_total, moves: step.moves, step: @steps.size }, is_more_promising)
  @steps.push(step)
}

fn is_more_promising(a: Lead, b: Lead) -> Bool {
  (a.least_total, -Int(a.moves), a.step) < (b.least_total, -Int(b.moves), b.step)
}

// Each empty bay needs a frame carried in, and the last frame has to be carried out.
fn least_moves_left(works: Works) -> Int {
  claim result == estimate(works)

  if works.is_finished() { return 0 }
  var moves = 1
  for id, part in works.plan.parts {
    if not part.is_pier() and works.stages[id] is :unbuilt { moves += 1 }
  }

  moves
}

fn Trail.moves_to(self, last: Size) -> List<Move> {
  proved require last < @steps.size and is_complete(@steps[last].works)
  claim finishes(@start, result) and result.size == @steps[last].moves

  var moves = List<Move>(), step = last
  while @steps[step].came_by is some((earlier, move)) {
    invariant step < @steps.size and moves.size + @steps[step].moves == @steps[last].moves
    invariant finishes(@steps[step].works, moves.reversed())

    spec rest = moves.reversed()
    moves.push(move)
    prove moves.reversed() == [move] + rest
    step = earlier
  }

  moves.reversed()
}

fn position_of(works: Works) -> Position { Position { stages: works.stages, stones: works.stones } }

pub fn legal_moves(works: Works) -> List<Move> {
  claim every move: Move { result.has(move) == is_allowed(works, move) }

  places: List<Place> = List.filled_by(works.stages.size, id => Place.at(id)) + [Place.yard]
  pieces = places.map(place => Piece.frame(place))
    + List.filled_by(works.stones.size, index => Piece.stone(index))
  proof covers_every_carry(works, pieces, places)
  var moves: List<Move> = [:wait]
  for done, piece in pieces {
    invariant moves.has(:wait)
    invariant every i in 0..done {
      every to in places {
        if is_allowed(works, :carry(pieces[i], to)) { moves.has(:carry(pieces[i], to)) }
      }
    }

    if works.refusal_to_lift(piece) is not none { continue }
    spec earlier = moves
    for j, place in places {
      invariant every move in earlier { moves.has(move) }
      invariant every k in 0..j { moves.has(:carry(piece, places[k])) }

      moves.push(:carry(piece, place))
    }
  }

  prove every move: Move {
    if is_allowed(works, move) { moves.has(move) }
  }

  moves.filter(move => works.refusal(move) is none)
}
