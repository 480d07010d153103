// The player's own bridges, in the order in which they, or the versions they replaced, were listed.
import json { Json }
import ./design { Design }
import ./link

// Each bridge's name is kept under its key, which says all the rest.
pub data Shelf { names: Map<Text, Text> = Map() }
pub Shelf is Json

// The name that a bridge goes by when it's opened. An empty name is none given, so a listed bridge
// keeps its own.
pub fn Shelf.name_for(self, key: Str, given: Str) -> Text {
  if given == "" { @names.get(key) else "" } else { given }
}

// This asks `name_for` itself, since another tab may have named the bridge after its link or its
// tile was read.
pub fn Shelf.add(edit self, key: Str, name: Str) {
  claim @names.get(key) == if name == "" { (old @names).get(key) else "" } else { name }
  claim every other: Text { other == key or @names.get(other) == (old @names).get(other) }
  claim @names.keys()
    == if (old @names).has(key) { (old @names).keys() } else { (old @names).keys() + [key] }

  @names[key] = @name_for(key, name)
}

pub fn Shelf.forget(edit self, key: Str) {
  claim not @names.has(key)
  claim @names.keys() == (old @names).keys().filter(listed => listed != key)
  claim every other: Text { other == key or @names.get(other) == (old @names).get(other) }

  @names.retain((listed, _) => listed != key)
}

// The key of the bridge that this one was drawn from, if this one would take its place.
pub fn Shelf.replaced_key(self, earlier: Str?, key: Str, name: Str) -> Text? {
  drawn_from = try earlier
  if drawn_from != key and @names.get(drawn_from) == name { drawn_from } else { none }
}

// The name that a listed bridge would lose to this one, unless it's the one that was drawn from.
pub fn Shelf.lost_name(self, earlier: Str?, key: Str, name: Str) -> Text? {
  listed = try @names.get(key)
  if key != earlier and listed != name { listed } else { none }
}

// Lists a new version of the bridge that's under `earlier`, or a bridge that has no earlier one.
// Here an empty name counts as a name.
pub fn Shelf.add_version(edit self, earlier: Str?, key: Str, name: Str) {
  spec before = old @names
  spec is_replaced = earlier is some(from) and from != key and before.get(from) == name
  claim @names.get(key) == name
  claim @names.keys()
    == if is_replaced and before.has(key) {
      before.keys().filter(listed => listed != earlier)
    } else if is_replaced {
      before.keys().map(listed => if listed == earlier { key } else { listed })
    } else if before.has(key) {
      before.keys()
    } else {
      before.keys() + [key]
    }

  // No other bridge is lost or renamed, and nor is the earlier one if it has another name.
  claim every other: Text {
    other == key or (other == earlier and is_replaced) or @names.get(other) == before.get(other)
  }

  // The office warns by `replaced_key`, so it warns exactly when a bridge would leave.
  claim old @replaced_key(earlier, key, name)
    == if earlier is some(from) and before.has(from) and not @names.has(from) {
      earlier
    } else {
      none
    }

  // It warns by `lost_name` too, so it names any other bridge that's renamed, and only such a one.
  spec warned = old @lost_name(earlier, key, name)
  claim every other, was in before {
    other == earlier or @names.get(other) == was or warned == was
  }

  claim if warned is some(was) {
    key != earlier and before.get(key) == was and @names.get(key) != was
  }

  // Tuning under one name never makes the list longer.
  claim if earlier is some(from) and before.get(from) == name { @names.size <= before.size }

  if @replaced_key(earlier, key, name) is some(replaced) {
    if @names.has(key) { @forget(replaced) } else { @rekey(replaced, key) }
  }

  @names[key] = name
}

fn Shelf.rekey(edit self, from: Str, to: Str) {
  proved require @names.has(from) and not @names.has(to)
  claim @names.keys() == (old @names).keys().map(key => if key == from { to } else { key })
  claim @names.get(to) == (old @names).get(from) and not @names.has(from)
  claim every other: Text {
    other == from or other == to or @names.get(other) == (old @names).get(other)
  }

  var names = Map<Text, Text>()
  for listed, name in @names {
    names[if listed == from { to } else { listed }] = name
  }

  @names = names
}

// They're read as links are, so an entry that's damaged is left out and costs no other.
pub fn Shelf.designs(self) -> List<Design> {
  var designs = List<Design>()
  for key, name in @names {
    :design(design) = link.read("{key}&name={name.percent_encode()}") else continue
    if link.key_for(design) == key { designs.push(design) }
  }

  designs
}
