// The list of the player's own bridges, as it's kept in the browser. Its rules are in shelf.stet.
import storage
import ./bridge { Bridge }
import ./design { Design }
import ./edits { edited }
import ./link { key_for }
import ./shelf { Shelf }

live shelf = storage.slot("designs", Shelf {})

pub live designs = @shelf.value.designs()

// A tab that was asleep may have missed a change.
pub fn read_again() { @shelf.read_again() }

// A link's design under the name that the list will give it, so that its game and its tile agree.
pub fn with_listed_name(design: Design) -> Design {
  name = @shelf.value.name_for(key_for(design), design.name)

  // Only a damaged entry has a name that's refused, and the list leaves that entry out too.
  edited(design, :rename(name)) catch _ { design }
}

// Does nothing for one of the twelve.
pub fn add(bridge: Bridge) {
  :drawn(design) = bridge else return
  @shelf.change(it => it.add(bridge.key(), design.name))
}

// Unlike `add`, this never renames a bridge.
pub fn add_if_missing(bridge: Bridge) {
  read_again()
  if not @shelf.value.names.has(bridge.key()) { add(bridge) }
}

pub fn forget(key: Str) { @shelf.change(it => it.forget(key)) }

// The earlier version keeps its moves and its best score, for when its link is opened again.
pub fn add_version(earlier: Str?, design: Design) {
  @shelf.change(it => it.add_version(earlier, key_for(design), design.name))
}

pub fn replaced_key(earlier: Str?, design: Design) -> Text? {
  @shelf.value.replaced_key(earlier, key_for(design), design.name)
}

pub fn lost_name(earlier: Str?, design: Design) -> Text? {
  @shelf.value.lost_name(earlier, key_for(design), design.name)
}
