// The bridge that's being played, and the moves made on it so far.
import router
import storage
import extra/undo
import ./attempts { Attempts, moves_to_keep, resume }
import ./bridge { Bridge }
import ./checker { verdict_for }
import ./collapse { collapse_of }
import ./design { Design }
import ./edits { edited }
import ./game { Game }
import ./hand
import ./layout { Layout }
import ./levels { levels }
import ./link
import ./scores { Scores }
import ./screens
import ./shelf { Shelf }
import ./sound
import ./works { Move }

pub live saved = storage.slot("scores", Scores {})
live attempts = storage.slot("attempts", Attempts {}, on.outside_change: follow_other_tab())
live shelf = storage.slot("designs", Shelf {})
pub live designs = @shelf.value.designs()

pub var bridge = opening_bridge()
pub live verdict = verdict_for(@bridge)

pub var game = saved_attempt().0
pub var history = saved_attempt().1

// Removing a bridge forgets its moves, so a game with none on record has nothing to go back to.
tested claim @attempts.value.moves.has(@bridge.key())
  or (@game.moves.is_empty() and not @history.can_undo() and not @history.can_redo())

pub live layout = Layout(@bridge.start().plan.value)
pub live works = @game.works
pub live outcome = @game.outcome()
pub live collapse = collapse_of(@works)
pub live is_building = @outcome is :building

// The address may name a bridge. Otherwise it's the first that hasn't been finished.
fn opening_bridge() -> Bridge {
  if screens.linked() is some(:design(design)) { return :drawn(with_listed_name(design)) }
  slug = router.query("bridge")
  if levels.find_where(listed => listed.slug == slug) is some(index) { return :level(index) }
  first_unfinished()
}

// A link with no name is for the bridge as it's listed.
fn with_listed_name(design: Design) -> Design {
  if design.name != "" { return design }
  listed = @designs.first_where(it => it.essence() == design.essence()) else return design
  edited(design, :rename(listed.name)) catch _ { panic("a listed name is too long") }
}

pub fn first_unfinished() -> Bridge {
  :level(levels.find_where(listed => not @saved.value.best.has(listed.slug)) else 0)
}

task shelve_opening_bridge { shelve() }

fn shelve() {
  :drawn(design) = @bridge else return
  (key, name) = (@bridge.key(), copy design.name)
  @shelf.change(it => it.add(key, name))
}

pub fn gives_way(earlier: Str, design: Design) -> Bool {
  @shelf.value.gives_way(earlier, link.key_for(design), design.name)
}

pub fn lost_name(earlier: Str, design: Design) -> Text? {
  @shelf.value.lost_name(earlier, link.key_for(design), design.name)
}

pub fn read_list_again() { @shelf.read_again() }

// The earlier version keeps its moves and its best score, for when its link is opened again.
pub fn shelve_version(earlier: Str, design: Design) {
  @shelf.change(it => it.add_version(earlier, link.key_for(design), design.name))
}

pub fn forget(key: Str) {
  @attempts.change(it => it.forget(key))
  @saved.change(it => it.forget(key))
  @shelf.change(it => it.forget(key))
}

fn saved_attempt() -> (Game, undo.History<Game>) {
  resume(@bridge.start(), @attempts.value.moves_on(@bridge.key()))
}

// Every step goes through here, so that it's saved. A tab that was asleep catches up first.
fn take_step(step: fn()) {
  @attempts.read_again()
  before = copy @game
  step()
  if @game == before { return }
  (key, moves) = (@bridge.key(), moves_to_keep(@game))
  @attempts.change(it => it.keep(key, moves))
  if @outcome is :finished {
    score = @game.moves.size
    @saved.change(it => it.record(key, score))
  }

  // Another tab may have removed or replaced this bridge, and one that's being played is listed.
  @shelf.read_again()
  if not @shelf.value.names.has(key) { shelve() }
}

// Otherwise the next move or Undo here would erase what was built there.
fn follow_other_tab() {
  key = @bridge.key()

  // Every step leaves a record, even if it's of no moves, and only a removal takes that away.
  is_removed = not @attempts.value.moves.has(key) and (@history.can_undo() or @history.can_redo())
  if not is_removed and @attempts.value.moves_on(key) == moves_to_keep(@game) { return }
  hand.let_go()
  (@game, @history) = saved_attempt()
}

pub fn open(chosen: Bridge) {
  // Choosing the bridge that's being built leaves even Redo as it was.
  is_being_built = chosen.key() == @bridge.key() and @outcome is not :finished
  @bridge = chosen
  if not is_being_built { (@game, @history) = saved_attempt() }
  shelve()
}

// Does nothing if the move isn't allowed.
pub fn play(move: Move) {
  take_step(() => {
    next = @game.after(move) else return
    sound.accompany(move, @works, next.works)
    @history.record(@game)
    @game = next
  })
}

pub fn take_back() { take_step(() => @history.undo(edit @game)) }

pub fn replay() { take_step(() => @history.redo(edit @game)) }

// Starting over is a step like any other, so it can be undone.
pub fn start_over() {
  take_step(() => {
    if @game.moves.is_empty() { return }
    @history.record(@game)
    @game = Game(@bridge.start())
  })
}
