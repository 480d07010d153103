// Everything that a button or a key can ask for, apart from moving a piece.
import widgets/shortcuts
import ./desk
import ./hand
import ./hints
import ./screens
import ./session

pub table Command | label: Str           | keys: Str {
  wait            | "Wait"               | "w"
  hint            | "Hint"               | "h"
  undo            | "Undo"               | "z"
  redo            | "Redo"               | "y"
  start_over      | "Start over"         | "r"
  put_back        | "Put the piece back" | "escape"
}

pub const keyboard: List<shortcuts.Command<Command>> =
  Command.all.map(id => shortcuts.Command { id, label: id.label, keys: id.keys })

pub fn is_available(command: Command) -> Bool {
  match screens.screen {
    :game => is_available_in_game(command)
    :office => (command is :undo and desk.history.can_undo())
      or (command is :redo and desk.history.can_redo())
    :bad_link(_) => false
  }
}

fn is_available_in_game(command: Command) -> Bool {
  match command {
    :wait => session.is_building and session.works.refusal(:wait) is none
    :hint => session.is_building
    :undo => session.history.can_undo()
    :redo => session.history.can_redo()
    :start_over => not session.game.moves.is_empty()
    :put_back => true
  }
}

pub fn perform(command: Command) {
  if not is_available(command) { return }
  hand.let_go()
  match command {
    :wait => session.play(:wait)
    :hint => hints.ask()
    :undo if screens.screen is :office => desk.take_back()
    :redo if screens.screen is :office => desk.replay()
    :undo => session.take_back()
    :redo => session.replay()
    :start_over => session.start_over()
    :put_back => {}
  }
}
