// The bridge that's being played, and the moves made on it so far.
import storage
import extra/undo
import ./address
import ./attempts { Attempts, moves_to_keep, resume }
import ./bridge { Bridge }
import ./checker { verdict_for }
import ./collapse { collapse_of }
import ./game { Game }
import ./layout { Layout }
import ./listing
import ./scoreboard
import ./sound
import ./works { Move }

live attempts = storage.slot("attempts", Attempts {}, on.outside_change: follow_other_tab())

pub var bridge = address.opening.bridge
pub live verdict = verdict_for(@bridge)

pub var game = saved_attempt().0
pub var history = saved_attempt().1

// How many times another tab has changed the game.
pub var outside_changes = 0

// Removing a bridge forgets its moves, so a game with none on record has nothing to go back to.
tested claim @attempts.value.moves.has(@bridge.key())
  or (@game.moves.is_empty() and not @history.can_undo() and not @history.can_redo())

pub live layout = Layout(@bridge.start().plan.value)
pub live works = @game.works
pub live outcome = @game.outcome()
pub live collapse = collapse_of(@works)
pub live is_building = @outcome is :building

fn saved_attempt() -> (Game, undo.History<Game>) {
  resume(@bridge.start(), @attempts.value.moves_on(@bridge.key()))
}

pub fn forget_moves(key: Str) { @attempts.change(it => it.forget(key)) }

// Every move, Undo, Redo and fresh start goes through here. A tab that was asleep catches up first.
fn take_step(step: fn()) {
  @attempts.read_again()
  before = copy @game
  step()
  if @game != before { save_progress() }
}

// Saves the moves, the score if they finish the bridge, and the bridge's place in the list, which
// another tab may have taken away.
fn save_progress() {
  (key, moves) = (@bridge.key(), moves_to_keep(@game))
  @attempts.change(it => it.keep(key, moves))
  if @outcome is :finished { scoreboard.record(key, @game.moves.size) }
  listing.add_if_missing(@bridge)
}

// Otherwise the next move or Undo here would erase what was built there.
fn follow_other_tab() {
  key = @bridge.key()

  // Every step leaves a record, even if it's of no moves, and only a removal takes that away.
  is_removed = not @attempts.value.moves.has(key) and (@history.can_undo() or @history.can_redo())
  if not is_removed and @attempts.value.moves_on(key) == moves_to_keep(@game) { return }
  (@game, @history) = saved_attempt()
  @outside_changes += 1
}

pub fn open(chosen: Bridge) {
  // Choosing the bridge that's being built leaves even Redo as it was.
  is_being_built = chosen.key() == @bridge.key() and @outcome is not :finished
  @bridge = chosen
  if not is_being_built { (@game, @history) = saved_attempt() }
}

// Does nothing if the move isn't allowed.
pub fn play(move: Move) {
  take_step(() => {
    next = @game.after(move) else return
    sound.accompany(move, @works, next.works)
    @history.record(@game)
    @game = next
  })
}

pub fn take_back() { take_step(() => @history.undo(edit @game)) }

pub fn replay() { take_step(() => @history.redo(edit @game)) }

// Starting over is a step like any other, so it can be undone.
pub fn start_over() {
  take_step(() => {
    if @game.moves.is_empty() { return }
    @history.record(@game)
    @game = Game(@bridge.start())
  })
}
