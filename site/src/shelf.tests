import test_tabs { css }
import ./player {
  choose, enter, final_verdict, listed, make_moves, move_count, open_link, open_links, open_quietly,
  own_bridges, remove,
}
import ./samples { ford, ford_key, plank_key }

with test_tabs

const mortar = "plan=16-r2-6-r2-16-r2-10&frames=2"

test "designs that differ only in name or the order of their stones are one bridge" {
  set_time_limit(120s)
  tab = open_link("{mortar}&stones=6,10&name=One")
  expect final_verdict(tab) == "par 7"
  make_moves(tab, "yard>AB 6>B")
  tab.visit("/?{mortar}&stones=10,6&name=Two")
  expect move_count(tab) == "2 moves" and tab.texts(css(".gauge"))[1] == "B 0/6"
  expect own_bridges(tab) == ["Two", "par 7"]

  tab.visit("/?{mortar}&stones=6,9")
  expect move_count(tab) == "0 moves"
  expect own_bridges(tab) == ["Two", "par 7", "Untitled bridge", "par 7"]
  remove(tab, "Two")
  expect own_bridges(tab) == ["Untitled bridge", "par 7"]
  tab.visit("/?{mortar}&stones=10,6&name=Two")
  expect move_count(tab) == "0 moves"
}

test "a link with no name leaves the name that was last given" {
  tab = open_link("{plank_key}&name=One")
  tab.visit("/?{plank_key}")
  expect own_bridges(tab) == ["One", "par 2"]
}

test "a link with no name opens a listed bridge under its name, which Edit keeps" {
  set_time_limit(120s)
  tab = open_links([ford, ford_key])
  expect tab.texts(css("h2")) == ["Ford"] and listed(tab) == "Ford, par 6"
  tab.click("Edit")
  expect tab.value("Name") == "Ford"
  enter(tab, "Weight of pier B", 6)
  tab.click("Play")
  expect listed(tab) == "Ford, par 5"
}

test "a link with no name keeps its own order of stones under the listed name" {
  tab = open_link("{mortar}&stones=6,10&name=One")
  tab.visit("/?{mortar}&stones=10,6")
  expect tab.value("Link").ends_with("?{mortar}&stones=10,6&name=One")
}

test "choosing a tile with no name leaves a name that this tab hasn't heard of" {
  set_time_limit(120s)
  tab = open_link(plank_key)
  tab.store(:local, "designs", `{"names":{"` + plank_key + `":"Weir"}}`, is_heard: false)
  choose(tab, plank_key)
  expect listed(tab) == "Weir, par 2"
}

test "a link with no name opens with none if the saved name is too long to be one" {
  tab = open_quietly("mill-race")
  tab.store(:local, "designs", `{"names":{"` + plank_key + `":"` + "x".repeat(41) + `"}}`)
  tab.visit("/?{plank_key}")
  expect tab.texts(css("h2")) == ["Untitled bridge"]
}

test "each listed design has its own picture, verdict and best, and opens from the list" {
  set_time_limit(120s)
  tab = open_link("{plank_key}&name=Stands")
  make_moves(tab, "yard>AB AB>yard")
  tab.visit("/?plan=5-r1-6-p1-6&frames=1&name=Falls")
  tab.visit("/")
  expect own_bridges(tab) == ["Stands", "best 2, par 2", "Falls", "can't be finished"]
  expect tab.count(css(".own .rating")) == 1 and tab.count(css(".earned")) == 3
  expect tab.count(css(".own .thumbnail polygon")) == 3
  tab.click(css(".own .tile", showing: "Stands"))
  expect tab.texts(css("h2")) == ["Stands"] and tab.address() == "/?{plank_key}&name=Stands"
}

test "removing a bridge is asked about first, and takes its own moves and best and no other's" {
  set_time_limit(120s)
  tab = open_quietly("mill-race")
  make_moves(tab, "yard>AB")
  for query in ["plan=7-r1-6&frames=1&name=Kept", "{plank_key}&name=Gone"] {
    tab.visit("/?{query}")
    make_moves(tab, "yard>AB AB>yard")
    tab.press("z")
  }

  tab.click("Bridges")
  tab.click("Remove Gone")
  tab.click("Cancel")
  expect own_bridges(tab) == ["Kept", "best 2, par 2", "Gone", "best 2, par 2"]
  remove(tab, "Gone")
  tab.reload()
  expect tab.texts(css("h2")) == ["1. The Mill Race"] and move_count(tab) == "1 move"
  expect own_bridges(tab) == ["Kept", "best 2, par 2"]
  tab.click(css(".own .tile"))
  expect move_count(tab) == "1 move"
  tab.visit("/?{plank_key}")
  expect move_count(tab) == "0 moves"
  expect own_bridges(tab) == ["Kept", "best 2, par 2", "Untitled bridge", "par 2"]
}

test "a damaged entry is left out of the list, and the others stay" {
  var shelf = Shelf {}
  for key in ["rubble", plank_key, "plan=61-r1-6&frames=1", "plan=06-r1-6&frames=1"] {
    shelf.add(key, "a&b")
  }

  expect shelf.designs().map(design => link.write(design)) == ["{plank_key}&name=a%26b"]
}

fn entries(shelf: Shelf) -> Text { shelf.names.map((key, name) => "{key}:{name}").join(" ") }

test "a new version takes the place of one with its name, unless it has a place of its own" {
  (earlier, key, name, expected) = each(
    ("a", "x", "Ford", "x:Ford b: c:Weir"),
    ("b", "x", "", "a:Ford x: c:Weir"),
    ("a", "c", "Ford", "b: c:Ford"),
    ("c", "a", "Weir", "a:Weir b:"),
    ("b", "c", "", "a:Ford c:"),
    ("a", "a", "", "a: b: c:Weir"),
    ("a", "a", "Ford", "a:Ford b: c:Weir"),
    ("a", "x", "ford", "a:Ford b: c:Weir x:ford"),
    ("a", "x", "", "a:Ford b: c:Weir x:"),
    ("b", "x", " ", "a:Ford b: c:Weir x: "),
    ("gone", "x", "", "a:Ford b: c:Weir x:"),
  )
  var shelf = Shelf { names: Map.of_pairs([("a", "Ford"), ("b", ""), ("c", "Weir")]) }
  shelf.add_version(earlier, key, name)
  expect entries(shelf) == expected
}

test "a bridge with no earlier one replaces nothing, whatever its name" {
  name = each("Ford", "")
  var shelf = Shelf { names: Map.of_pairs([("a", "Ford"), ("b", "")]) }
  shelf.add_version(none, "x", name)
  expect entries(shelf) == "a:Ford b: x:{name}"
}

type Slot = Int where 0 <= it <= 5

test "no number of rounds under one name leaves the list longer than it began" (
  others: List<(Slot, Bool)>,
  first: Slot,
  versions: List<Slot>,
) {
  name = each("", "Ford")
  var shelf = Shelf {}, earlier = first
  for (slot, is_named) in others {
    shelf.add("{slot}", if is_named { "Weir" } else { name })
  }

  shelf.names["{first}"] = name
  size = copy shelf.names.size
  for version in versions {
    shelf.add_version("{earlier}", "{version}", name)
    expect shelf.names.size <= size and shelf.names.has("{version}")
    earlier = version
  }
}
