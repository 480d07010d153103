// The bridge that's being played, and the moves made on it so far.
import router
import storage
import extra/undo
import ./collapse { collapse_of }
import ./game { Game }
import ./layout { Layout }
import ./levels { levels }
import ./scores { Scores }
import ./sound
import ./works { Move }

pub live saved = storage.slot("scores", Scores {})

pub var level_index = opening_level()
pub var game = Game(levels[@level_index].start())
pub var history = undo.History<Game>.new()

pub live level = levels[@level_index]
pub live layout = Layout(@level.start().plan.value)
pub live works = @game.works
pub live outcome = @game.outcome()
pub live collapse = collapse_of(@works)
pub live is_building = @outcome is :building

// The address may name a bridge. Otherwise it's the first that hasn't been finished.
fn opening_level() -> Int {
  slug = router.query("bridge")
  if levels.find_where(listed => listed.slug == slug) is some(index) { return index }
  levels.find_where(listed => not @saved.value.best.has(listed.slug)) else 0
}

pub fn open_level(index: Int) {
  // Choosing the bridge that's being built doesn't throw that work away.
  if index == @level_index and @is_building { return }
  @level_index = index
  @game = Game(@level.start())
  @history.clear()
  router.replace("?bridge={@level.slug}")
}

// Does nothing if the move isn't allowed.
pub fn play(move: Move) {
  next = @game.after(move) else return
  sound.accompany(move, @works, next.works)
  @history.record(@game)
  @game = next
  if @outcome is :finished {
    (slug, moves) = (@level.slug, @game.moves.size)
    @saved.change(it => it.record(slug, moves))
  }
}

pub fn take_back() { @history.undo(edit @game) }

pub fn replay() { @history.redo(edit @game) }

// Starting over is a step like any other, so it can be undone.
pub fn start_over() {
  if @game.moves.is_empty() { return }
  @history.record(@game)
  @game = Game(@level.start())
}
