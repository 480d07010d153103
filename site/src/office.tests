import test_tabs { css }
import ./player {
  copy_to_office, final_verdict, make_moves, move_count, news, open_link, open_quietly, own_bridges,
  remove,
}

with test_tabs

test "a new design is drawn finished, has a verdict, and is only listed once it's played" {
  set_time_limit(120s)
  tab = open_quietly("mill-race")
  tab.click("Bridges")
  expect not tab.is_visible("Back to your draft")
  tab.click("New design")
  expect tab.texts(css(".gauge")) == ["A 6/9", "B 6/9"] and tab.texts(css(".thrust")) == ["6", "6"]
  expect news(tab) == "Finished and without stones, every pier holds."
  expect final_verdict(tab) == "par 2" and own_bridges(tab).is_empty()
  tab.click("Close")
  tab.click("Play")
  expect tab.address() == "/?plan=12-r1-12&frames=1"
  expect own_bridges(tab) == ["Untitled bridge", "par 2"]
}

// Each end of the three round arches is pushed by 6, and D carries only 2 and half an arch.
test "a copy marks the piers that can't hold without stones, and survives a reload or a game" {
  set_time_limit(120s)
  tab = open_quietly("mill-race")
  copy_to_office(tab, "2. Thin Ankles")
  if each(true, false) {
    tab.reload()
  } else {
    tab.visit("/")
    tab.click("Bridges")
    tab.click("Back to your draft")
  }

  expect tab.texts(css(".gauge")) == ["A 6/9", "B 0/7", "C 0/10", "D 6/4"]
  expect tab.count(css(".overpowered")) == 1 and tab.count(css(".stone")) == 0
  expect news(tab) == "Finished and without stones, one pier is beyond its limit: D 6/4."
  expect final_verdict(tab) == "par 6"
}

// C and D lean apart by 6 each. If those went on to A and B, each would be pushed by 42.
test "opposite thrusts on one arch cancel there" {
  set_time_limit(120s)
  tab = open_link("plan=36-r3-36_c1-12-r1-12&frames=1")
  tab.click("Edit")
  expect tab.texts(css(".gauge")) == ["A 36/36", "B 36/36", "C 6/9", "D 6/9"]
  expect final_verdict(tab) == "par 5"
}

test "a copy of The Great Aqueduct has par 20" {
  set_time_limit(120s)
  tab = open_quietly("mill-race")
  copy_to_office(tab, "12. The Great Aqueduct")
  expect final_verdict(tab) == "par 20"
}

test "keys in the office do nothing to the game that was left" {
  set_time_limit(120s)
  tab = open_quietly("long-reach")
  make_moves(tab, "yard>AB")
  copy_to_office(tab, "1. The Mill Race")
  tab.press(each("z", "r", "w"))
  tab.visit("/?bridge=long-reach")
  expect move_count(tab) == "1 move"
}

test "removing the bridge that was last played leaves the office open" {
  set_time_limit(120s)
  tab = open_link("plan=2-r1-2&frames=1&name=Frail")
  copy_to_office(tab, "Frail")
  remove(tab, "Frail")
  expect own_bridges(tab).is_empty() and tab.address() == "/?office"
  expect news(tab) == "Finished and without stones, 2 piers are beyond their limits: A 6/4, B 6/4."
}

test "a draft that can't be read gives a new design" {
  tab = open_link("office")
  tab.store(:local, "draft", each("rubble", `"plan=61-r1-6&frames=1"`))
  tab.reload()
  expect tab.texts(css(".gauge")) == ["A 6/9", "B 6/9"]
}
