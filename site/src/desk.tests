import test_tabs { css }
import ./player {
  choose, copy_to_office, enter, expect_fields_clear_of_bar, final_verdict, listed, make_moves,
  move_count, news, open_link, open_links, open_quietly, own_bridges, remove, tune_ford, warning,
  weights,
}
import ./samples { ford, ford_key, plank, plank_key, replaces_ford, tuned_ford, tuned_ford_key }

with test_tabs

const weir = "{tuned_ford_key}&name=Weir"
const renames_weir = "Play renames Weir to Ford in your bridges."

// The draft and its Undo.

test "Undo brings back the draft that a copy replaced" {
  set_time_limit(120s)
  tab = open_link("office")
  enter(tab, "Weight of pier A", 20)
  copy_to_office(tab, "2. Thin Ankles")
  tab.click("Undo")
  expect weights(tab, "A B") == "20 12"
}

test "each spell of typing a name is one step to undo, and Play or another edit ends it" {
  set_time_limit(120s)
  tab = open_link(ford)
  tab.click("Edit")
  tab.type("Name", "Weir")
  tab.click("Play")
  tab.click("Edit")
  tab.type("Name", "Mill")
  enter(tab, "Weight of pier B", 6)
  tab.type("Name", "Race")
  for (name, weight) in [("Mill", "6"), ("Mill", "2"), ("Weir", "2"), ("Ford", "2")] {
    tab.click("Undo")
    expect tab.value("Name") == name and weights(tab, "B") == weight
  }

  expect tab.is_disabled("Undo")
}

// With nothing saved, the draft already looks like this design.
test "Edit leaves a draft to go back to, even of a design that's just like a new one" {
  set_time_limit(120s)
  tab = open_link("plan=12-r1-12&frames=1")
  tab.click("Edit")
  tab.click("Bridges")
  expect tab.is_visible("Back to your draft")
}

test "two tabs share the draft, and Undo in one can't erase the other's edit" {
  set_time_limit(120s)
  (here, there) = (open_link("office"), open_link("office"))
  enter(here, "Weight of pier A", 20)
  enter(there, "Weight of pier B", 5)
  expect weights(here, "A B") == "20 5" and here.is_disabled("Undo")
  expect final_verdict(here) == "can't be finished"
}

test "drawing goes on when nothing can be saved, and says so" {
  tab = open_link("office")
  tab.set_storage_full(true)
  enter(tab, "Weight of pier A", 20)
  enter(tab, "Weight of pier B", 30)
  expect weights(tab, "A B") == "20 30" and tab.has_text(css("body"), "couldn't be saved")
}

// Which bridge the draft continues.

test "a copy continues nothing until it's played, and then continues itself" {
  set_time_limit(120s)
  tab = open_link(ford)
  copy_to_office(tab, "Ford")
  enter(tab, "Weight of pier B", 6)
  expect warning(tab) == ""
  tab.click("Play")
  expect own_bridges(tab) == ["Ford", "par 6", "Ford", "par 5"]
  tab.click("Back to your draft")
  enter(tab, "Weight of pier D", 6)
  expect warning(tab) == replaces_ford
  tab.click("Play")
  expect listed(tab) == "Ford, par 6, Ford, par 4"
}

test "a draft goes on continuing after a reload, and the old version's link lists it again" {
  set_time_limit(120s)
  tab = tune_ford()
  tab.reload()
  expect warning(tab) == replaces_ford
  tab.click("Play")
  expect listed(tab) == "Ford, par 5"
  tab.visit("/?{ford}")
  expect listed(tab) == "Ford, par 5, Ford, par 6"
}

test "Undo, Redo and Back to your draft keep a draft's bridge, and a link replaces nothing" {
  set_time_limit(120s)
  tab = tune_ford()
  tab.click("Undo")
  expect warning(tab) == ""
  tab.click("Redo")
  expect warning(tab) == replaces_ford
  tab.visit("/?{tab.value("Link").cut('?').1 else panic("the link has no query")}")
  expect own_bridges(tab) == ["Ford", "par 6", "Ford", "par 5"]
  tab.click("Back to your draft")
  expect warning(tab) == replaces_ford
}

test "a copy that's just like the draft is another draft all the same" {
  set_time_limit(120s)
  tab = tune_ford()
  tab.click("Play")
  copy_to_office(tab, "Ford")
  if each(true, false) {
    enter(tab, "Weight of pier D", 6)
  } else {
    for target in ["Play", "Edit", "Undo"] { tab.click(target) }
  }

  expect warning(tab) == ""
  tab.click("Play")
  expect own_bridges(tab).size == 4
}

test "a draft that was replaced, and that Undo brings back, continues nothing" {
  set_time_limit(120s)
  tab = open_link(plank)
  tab.click("Edit")
  enter(tab, "Weight of pier A", 5)
  tab.click("Bridges")
  tab.click("New design")
  tab.click("Undo")
  expect tab.value("Name") == "Plank" and tab.value("Weight of pier A") == "5"
  expect warning(tab) == ""
  tab.click("Play")
  expect listed(tab) == "Plank, par 2, Plank, can't be finished"
}

test "Edit sets unplayed edits aside, and then neither Undo nor Redo brings back what continues" {
  set_time_limit(120s)
  tab = tune_ford()
  choose(tab, ford_key)
  tab.click("Edit")
  enter(tab, "Weight of pier D", 6)
  expect warning(tab) == replaces_ford
  for _ in 0..2 { tab.click("Undo") }
  expect tab.value("Weight of pier B") == "6" and warning(tab) == ""
  for _ in 0..2 { tab.click("Redo") }
  expect tab.value("Weight of pier D") == "6" and warning(tab) == ""
}

test "a draft that was saved before drafts continued anything opens, and replaces nothing" {
  set_time_limit(120s)
  tab = open_link(ford)
  tab.store(:local, "draft", "\"{tuned_ford}\"")
  tab.visit("/?office")
  expect warning(tab) == ""
  tab.click("Play")
  expect listed(tab) == "Ford, par 6, Ford, par 5"
}

// An empty key is how a draft that continues nothing is saved.
test "saved scores, moves, designs and a draft all open, with the bridge that the draft continues" {
  set_time_limit(120s)
  (earlier, said, tiles) = each(
    (ford_key, replaces_ford, "Plank, best 2, par 2, Ford, par 5"),
    ("", "", "Plank, best 2, par 2, Ford, par 6, Ford, par 5"),
  )
  tab = open_quietly("mill-race")
  for (key, text) in [
    ("scores", `{"best":{"PLANK":2}}`),
    ("attempts", `{"moves":{"PLANK":[],"FORD":[{"carry":[{"frame":"yard"},{"at":4}]}]}}`),
    ("designs", `{"names":{"PLANK":"Plank","FORD":"Ford"}}`),
  ] {
    tab.store(:local, key, text.replace("PLANK", plank_key).replace("FORD", ford_key))
  }

  tab.store(:local, "draft", "\"{tuned_ford}\"")
  tab.store(:local, "continues", "\"{earlier}\"")
  tab.visit("/?office")
  expect weights(tab, "B") == "6" and warning(tab) == said
  tab.click("Play")
  expect listed(tab) == tiles
  tab.visit("/?{ford}")
  expect move_count(tab) == "1 move"
}

// Replacing.

test "each new version takes the old one's place, and the office says so first" {
  set_time_limit(120s)
  tab = open_links([ford, plank])
  choose(tab, ford_key)
  tab.click("Edit")
  expect warning(tab) == ""
  enter(tab, "Weight of pier B", 6)
  expect warning(tab) == replaces_ford and listed(tab) == "Ford, par 6, Plank, par 2"
  tab.click("Play")
  expect listed(tab) == "Ford, par 5, Plank, par 2"
  tab.click("Edit")
  enter(tab, "Weight of pier D", 6)
  tab.click("Play")
  expect listed(tab) == "Ford, par 4, Plank, par 2"
  tab.reload()
  expect listed(tab) == "Ford, par 4, Plank, par 2"
}

test "another name keeps both, and a change of name alone adds nothing" {
  set_time_limit(120s)
  tab = tune_ford()
  tab.type("Name", "ford")
  expect warning(tab) == ""
  tab.click("Play")
  expect listed(tab) == "Ford, par 6, ford, par 5"
  tab.click("Edit")
  tab.type("Name", "Weir")
  tab.click("Play")
  expect listed(tab) == "Ford, par 6, Weir, par 5"
}

test "a new version that's listed already keeps its own place" {
  set_time_limit(120s)
  tab = open_links([ford, plank, tuned_ford])
  choose(tab, ford_key)
  tab.click("Edit")
  enter(tab, "Weight of pier B", 6)
  expect warning(tab) == replaces_ford
  tab.click("Play")
  expect listed(tab) == "Plank, par 2, Ford, par 5"
}

test "a design with no name replaces another with none, also after Undo" {
  set_time_limit(120s)
  tab = open_link("bridge=mill-race")
  tab.click("Bridges")
  tab.click("New design")
  tab.click("Play")
  expect listed(tab) == "Untitled bridge, par 2"
  tab.click("Edit")
  tab.click("Add a bay to tier 1")
  expect warning(tab) == "Play replaces Untitled bridge in your bridges. Rename it to keep both."
  tab.click("Play")
  expect listed(tab) == "Untitled bridge, par 3"
  tab.click("Edit")
  tab.click("Undo")
  tab.click("Play")
  expect listed(tab) == "Untitled bridge, par 2"
}

test "a bridge that has been removed isn't replaced" {
  set_time_limit(120s)
  tab = open_links([ford, plank])
  choose(tab, ford_key)
  tab.click("Edit")
  enter(tab, "Weight of pier B", 6)
  remove(tab, "Ford")
  tab.click("Close")
  expect warning(tab) == ""
  tab.click("Play")
  expect listed(tab) == "Plank, par 2, Ford, par 5"
}

test "a replaced version keeps its best score for when it's listed again" {
  set_time_limit(120s)
  tab = open_link(plank)
  make_moves(tab, "yard>AB AB>yard")
  tab.click("Edit")
  enter(tab, "Weight of pier A", 7)
  tab.click("Play")
  expect listed(tab) == "Plank, par 2"
  tab.visit("/?{plank}")
  expect listed(tab) == "Plank, par 2, Plank, best 2, par 2"
}

// Renaming.

test "a name can be cleared, and the bridge is then tuned under none" {
  set_time_limit(120s)
  tab = open_link(ford)
  tab.click("Edit")
  tab.type("Name", "")
  expect warning(tab) == ""
  tab.click("Play")
  expect listed(tab) == "Untitled bridge, par 6"
  tab.reload()
  expect listed(tab) == "Untitled bridge, par 6"
  tab.click("Edit")
  enter(tab, "Weight of pier B", 6)
  tab.click("Play")
  expect listed(tab) == "Untitled bridge, par 5"
}

// The bridge is listed under one name, and is then given another, or none, in each possible way.
test "however a bridge got its name, its game and its tile agree, and a round adds no tile" {
  set_time_limit(300s)
  (first, given) = each(("Weir", ""), ("", "Ford"), ("Weir", " "))
  way = each("link", "Edit", "tuning")
  tab = open_link("plan=7-r1-6&frames=1&name={first}")
  if way == "Edit" {
    tab.click("Edit")
    tab.type("Name", given)
  } else {
    tab.visit(
      "/?plan={if way == "link" { 7 } else { 6 }}-r1-6&frames=1&name={given.percent_encode()}"
    )
  }

  if way == "tuning" {
    tab.click("Edit")
    enter(tab, "Weight of pier A", 7)
  }

  if way != "link" { tab.click("Play") }
  name = if way == "link" and given == "" { first } else { given }
  title = if name.is_blank() { "Untitled bridge" } else { name }
  expect tab.texts(css("h2")) == [title] and listed(tab) == "{title}, par 2"
  tab.click("Edit")
  expect tab.value("Name") == name
  enter(tab, "Weight of pier A", 8)
  tab.click("Play")
  expect listed(tab) == "{title}, par 2"
}

test "a draft with no name takes away the name of the bridge that it lands on, and says so" {
  set_time_limit(120s)
  tab = open_links(["plan=7-r1-6&frames=1&name=Weir", plank_key])
  tab.click("Edit")
  enter(tab, "Weight of pier A", 7)
  expect warning(tab)
    == "Play replaces Untitled bridge in your bridges. Rename it to keep both. "
      + "Play renames Weir to Untitled bridge in your bridges."
  tab.click("Play")
  expect listed(tab) == "Untitled bridge, par 2"
  tab.click("Edit")
  enter(tab, "Weight of pier A", 8)
  tab.click("Play")
  expect listed(tab) == "Untitled bridge, par 2"
}

test "renaming a copy renames its original, which the office says though nothing is replaced" {
  set_time_limit(120s)
  tab = open_link(plank_key)
  copy_to_office(tab, "Untitled bridge")
  expect warning(tab) == ""
  tab.type("Name", "Ford")
  expect warning(tab) == "Play renames Untitled bridge to Ford in your bridges."
  tab.click("Play")
  expect listed(tab) == "Ford, par 2"
}

// The warnings come before the press.

test "on a phone, the warning counts a number that's still being typed when Play is tapped" {
  set_time_limit(120s)
  (field, text, played) = each(
    ("Weight of pier B", "25", "plan=9-r2-25_9-p1-9&frames=1&stones=4"),
    ("Stone 1", "12", "plan=9-r2-9_9-p1-9&frames=1&stones=12"),
    ("First column of tier 2", "1", "plan=9-r2-9_c1-9-p1-9&frames=1&stones=4"),
  )
  tab = open_link("plan=9-r2-9_9-p1-9&frames=1&stones=4&name=Ford")
  tab.resize(390, 800)
  tab.tap("Edit")
  tab.type(field, text)
  expect tab.is_visible(replaces_ford) and tab.value(field) == text and tab.is_disabled("Undo")
  tab.tap("Play")
  expect tab.address() == "/?{played}&name=Ford" and own_bridges(tab).size == 2
}

// The window is wide, since on a phone Stet's notice about a fraction lands on Play.
test "whatever is left in a field, Play replaces a bridge exactly when it has said so" {
  set_time_limit(300s)
  (entered, text, played) = each(
    (2, "61", 2),
    (2, "6.5", 2),
    (2, "06", 6),
    (2, "6.0", 2),
    (2, "1e1", 2),
    (2, "+6", 6),
    (6, "2", 2),
    (6, "2.5", 6),
    (6, "61", 6),
    (6, "", 6),
  )
  tab = open_link(ford)
  tab.resize(1280, 800)
  tab.click("Edit")
  enter(tab, "Weight of pier B", entered)
  tab.type("Weight of pier B", text)
  expect warning(tab) == if played == 2 { "" } else { replaces_ford }
  tab.click("Play")
  if text == "61" {
    expect news(tab) == "That can't be done. A pier weighs 1 to 60."
    tab.click("Play")
  }

  expect tab.address() == "/?plan=12-r1-{played}-r1-8-r1-2&frames=1&stones=4&name=Ford"
  expect own_bridges(tab).size == 2
}

test "the office says which bridge Play renames, even before the number is entered" {
  set_time_limit(120s)
  tab = open_links([weir, ford])
  tab.resize(390, 800)
  tab.tap("Edit")
  tab.type("Weight of pier B", "7")
  expect warning(tab) == replaces_ford
  tab.type("Weight of pier B", "6")
  expect tab.is_visible(replaces_ford) and tab.is_visible(renames_weir)
  tab.tap("Play")
  expect listed(tab) == "Ford, par 5"
}

test "in a window of any size, the warnings are in sight with the longest names and a refusal" {
  set_time_limit(300s)
  (width, height) = each((1280, 641), (360, 640), (740, 360))
  name = "W".repeat(40)
  (other, is_renamed) = ("M".repeat(40), each(false, true))
  tab = open_links([
    "plan=9-r2-9-r1-12&frames={if is_renamed { 2 } else { 1 }}&stones=12,12&name={other}",
    "plan=9-r2-9&frames=2&stones=12,12&name={name}",
  ])
  tab.resize(width, height)
  for target in ["Edit", "Add a bay to tier 1", "Add a stone"] { tab.tap(target) }
  expect news(tab) == "That can't be done. A design has at most 2 stones."
  renames = if is_renamed { " Play renames {other} to {name} in your bridges." } else { "" }
  expect warning(tab) == "Play replaces {name} in your bridges. Rename it to keep both.{renames}"
  expect not tab.overflows_horizontally(css("html, footer"))
  for box in tab.bounding_boxes(css("footer .warning")) {
    expect box.y >= 0.0 and box.y + box.height <= F64(height)
  }

  expect_fields_clear_of_bar(tab)
}

// Play in two tabs.

test "two tabs give the same warning, and Play in each replaces once" {
  set_time_limit(120s)
  (here, there) = (tune_ford(), open_link("office"))
  expect warning(there) == replaces_ford
  there.click("Play")
  expect warning(here) == "" and here.is_enabled("Undo")
  enter(here, "Weight of pier D", 6)
  here.click("Play")
  expect listed(there) == "Ford, par 4"
}

test "a tab that has missed a change to the list takes off nothing that it hasn't named" {
  set_time_limit(120s)
  (heard, missed, said) = each(("Ford", "Weir", replaces_ford), ("Weir", "Ford", ""))
  tab = tune_ford()
  for name in [heard, missed] {
    list = `{"names":{"` + ford_key + `":"` + name + `"}}`
    tab.store(:local, "designs", list, is_heard: name == heard)
  }

  expect warning(tab) == said
  tab.click("Play")
  expect listed(tab) == "{missed}, par 6, Ford, par 5"
}

test "a tab that has missed a change to the list renames nothing before it has said so" {
  set_time_limit(120s)
  tab = tune_ford()
  list = `{"names":{"` + ford_key + `":"Ford","` + tuned_ford_key + `":"Weir"}}`
  tab.store(:local, "designs", list, is_heard: false)
  tab.click("Play")
  expect warning(tab) == "{replaces_ford} {renames_weir}"
  expect listed(tab) == "Ford, par 6, Weir, par 5"
  tab.click("Play")
  expect listed(tab) == "Ford, par 5"
}

test "Edit continues the version that its tab shows, even if another tab has replaced it" {
  set_time_limit(120s)
  (here, there) = (open_link(ford), tune_ford())
  there.click("Play")
  here.click("Edit")
  expect weights(here, "B") == "2"
  enter(here, "Weight of pier B", 7)
  expect warning(here) == ""
  here.click("Play")
  expect listed(here) == "Ford, par 5, Ford, par 5"
}
