// The moves that have been made so far on each bridge that isn't finished.
import json { Json }
import extra/undo
import ./game { Game }
import ./works { Move, Works }

pub data Attempts { moves: Map<Text, List<Move>> = Map() }
pub Attempts is Json

pub fn Attempts.moves_on(self, key: Str) -> List<Move> { @moves.get(key) else [] }

pub fn Attempts.keep(edit self, key: Str, moves: [Move]) {
  claim @moves_on(key) == moves
  claim every bridge: Text {
    bridge == key or @moves.get(bridge) == (old @moves).get(bridge)
  }

  @moves[key] = moves
}

pub fn Attempts.forget(edit self, key: Str) {
  claim not @moves.has(key)
  claim every bridge: Text {
    bridge == key or @moves.get(bridge) == (old @moves).get(bridge)
  }

  _ = @moves.swap_remove(key)
}

// A finished bridge starts afresh. One that fell is kept, since Undo can still save it.
pub fn moves_to_keep(game: Game) -> List<Move> {
  if game.outcome() is :finished { [] } else { game.moves }
}

// The moves are played again by the rules, so a save that's damaged or out of date can't give a
// position that nobody could reach. It's followed for as far as it's allowed.
pub fn resume(take start: Works, moves: [Move]) -> (Game, undo.History<Game>) {
  var game = Game(start), history = undo.History<Game>.new()
  for move in moves {
    next = game.after(move) else break
    history.record(game)
    game = next
  }

  (game, history)
}
