// The bridge that's being played, and the moves made on it so far.
import router
import extra/undo
import ./collapse { collapse_of }
import ./game { Game }
import ./layout { Layout }
import ./levels { levels }
import ./works { Move }

pub var level_index = opening_level()
pub var game = Game(levels[@level_index].start())
pub var history = undo.History<Game>.new()

pub live level = levels[@level_index]
pub live layout = Layout(@level.start().plan.value)
pub live works = @game.works
pub live outcome = @game.outcome()
pub live collapse = collapse_of(@works)
pub live is_building = @outcome is :building

fn opening_level() -> Int {
  slug = router.query("bridge")
  levels.find_where(listed => listed.slug == slug) else 0
}

// Does nothing if the move isn't allowed.
pub fn play(move: Move) {
  next = @game.after(move) else return
  @history.record(@game)
  @game = next
}

pub fn take_back() { @history.undo(edit @game) }

pub fn replay() { @history.redo(edit @game) }

// Starting over is a step like any other, so it can be undone.
pub fn start_over() {
  if @game.moves == 0 { return }
  @history.record(@game)
  @game = Game(@level.start())
}
