// Finds the shortest way to finish a bridge, by A* search. It works a little at a time, so that the
// page can stay responsive.
import ./forces { first_to_give_way }
import ./works { Move, Piece, Place, Works }

pub type Answer = solved(List<Move>) | hopeless

// `came_by` has the index of the step before this one, and the move from there.
type Step { works: Works, moves: Int, came_by: (Int, Move)? }

type Lead { least_total: Int, moves: Int, step: Int }

pub type Search {
  steps: List<Step> = [],
  leads: Heap<Lead> = Heap(),
  fewest_moves: Map<Text, Int> = Map(),
}

pub fn Search.new(start: Works) -> Search {
  var search = Search {}
  search.consider(Step { works: start, moves: 0, came_by: none })
  search
}

// Follows up to `effort` leads, and returns none if there's more to do.
pub fn Search.advance(edit self, effort: Int) -> Answer? {
  for _ in 0..effort {
    lead = @leads.pop(is_more_promising) else return :hopeless
    works = copy @steps[lead.step].works
    if works.is_finished() { return :solved(@moves_to(lead.step)) }
    for move in legal_moves(works) {
      next = works.after(move) else panic("a legal move was refused")
      @consider(Step { works: next, moves: lead.moves + 1, came_by: (lead.step, move) })
    }
  }

  none
}

fn Search.consider(edit self, take step: Step) {
  position = fingerprint(step.works)
  if @fewest_moves.get(position) is some(fewest) and fewest <= step.moves { return }
  @fewest_moves[position] = step.moves
  if first_to_give_way(step.works) is not none { return }
  least_total = step.moves + least_moves_left(step.works)
  @leads.push(Lead { least_total, moves: step.moves, step: @steps.size }, is_more_promising)
  @steps.push(step)
}

fn is_more_promising(a: Lead, b: Lead) -> Bool {
  (a.least_total, -a.moves, a.step) < (b.least_total, -b.moves, b.step)
}

// Each empty bay needs a frame carried in, and the last frame has to be carried out.
fn least_moves_left(works: Works) -> Int {
  if works.is_finished() { return 0 }
  var moves = 1
  for id, part in works.plan.parts {
    if not part.is_pier() and works.stages[id] is :unbuilt { moves += 1 }
  }

  moves
}

fn Search.moves_to(self, last: Int) -> List<Move> {
  var moves = List<Move>(), step = last
  while @steps[step].came_by is some((earlier, move)) {
    moves.push(move)
    step = earlier
  }

  moves.reversed()
}

fn fingerprint(works: Works) -> Text {
  var text = ""
  for stage in works.stages {
    match stage {
      :unbuilt => text.add("u")
      :framed(moves) => text.add("f{moves}")
      :standing => text.add("s")
    }
  }

  for stone in works.stones {
    text.add(if stone.place is :at(pier) { " {pier}" } else { " y" })
  }

  text
}

pub fn legal_moves(works: Works) -> List<Move> {
  places: List<Place> = List.filled_by(works.stages.size, id => Place.at(id)) + [Place.yard]
  pieces = places.map(place => Piece.frame(place))
    + List.filled_by(works.stones.size, index => Piece.stone(index))
  var moves: List<Move> = [:wait]
  for piece in pieces {
    if works.refusal_to_lift(piece) is not none { continue }
    for place in places { moves.push(:carry(piece, place)) }
  }

  moves.filter(move => works.refusal(move) is none)
}
