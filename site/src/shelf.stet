// The player's own bridges, in the order in which they were first opened.
import json { Json }
import ./design { Design }
import ./link

// Each bridge's name is kept under its key, which says all the rest.
pub data Shelf { names: Map<Text, Text> = Map() }
pub Shelf is Json

// An empty name is none given, so the bridge keeps the one that it had.
pub fn Shelf.add(edit self, key: Str, name: Str) {
  claim @names.get(key) == if name == "" { (old @names).get(key) else "" } else { name }
  claim every other: Text { other == key or @names.get(other) == (old @names).get(other) }

  if name != "" or not @names.has(key) { @names[key] = name }
}

pub fn Shelf.forget(edit self, key: Str) {
  claim not @names.has(key)
  claim every other: Text { other == key or @names.get(other) == (old @names).get(other) }

  @names.retain((listed, _) => listed != key)
}

// They're read as links are, so an entry that's damaged is left out and costs no other.
pub fn Shelf.designs(self) -> List<Design> {
  var designs = List<Design>()
  for key, name in @names {
    :design(design) = link.read("{key}&name={name.percent_encode()}") else continue
    if link.key_for(design) == key { designs.push(design) }
  }

  designs
}
