// One attempt at a bridge, which ends when it's finished or when it falls.
import ./forces { first_to_give_way }
import ./plan { PartId }
import ./works { Move, Works }

pub type Outcome = building | finished | fallen(first: PartId)

pub type Game { pub readonly works: Works, pub readonly moves: List<Move> = [] }

pub fn Game.new(take works: Works) -> Game {
  claim result.moves.is_empty() and identical(result.works, works)

  Game { works }
}

pub fn Game.outcome(self) -> Outcome {
  spec failure = first_to_give_way(@works)
  claim if result is :fallen(pier) { failure == pier } else { failure is none }

  // Nobody wins with a bridge that's falling down, or that has a frame or a gap left in it.
  claim (result is :finished)
    == (failure is none and every stage in @works.stages { stage is :standing })

  if first_to_give_way(@works) is some(pier) { return :fallen(pier) }
  if @works.is_finished() { :finished } else { :building }
}

// Returns none if the move is refused, or the game is over.
pub fn Game.after(self, move: Move) -> Game? {
  claim (result is not none) == (@outcome() is :building and @works.refusal(move) is none)
  claim if result is some(next) {
    next.moves == @moves + [move] and next.works == @works.after(move)
  }

  if @outcome() is not :building { return none }
  Game { works: try @works.after(move), moves: @moves + [move] }
}
