import test_tabs { css, wait }
import ./player {
  choose, copy_to_office, enter, final_verdict, make_moves, move_count, news, open_link,
  open_quietly, verdict, weights,
}
import ./samples { plank_key }

with test_tabs

test "a pier that's made too light is marked, and a stone saves the design" {
  set_time_limit(120s)
  tab = open_link(plank_key)
  copy_to_office(tab, "Untitled bridge")
  expect final_verdict(tab) == "par 2" and tab.count(css(".overpowered")) == 0
  enter(tab, "Weight of pier A", 5)
  expect tab.texts(css(".strain-over")) == ["A 6/5"] and tab.count(css(".overpowered")) == 1
  expect final_verdict(tab) == "can't be finished"
  tab.click("Add a stone")
  enter(tab, "Stone 1", 1)
  expect final_verdict(tab) == "par 3" and tab.texts(css(".strain-over")) == ["A 6/5"]
  tab.click("Play")
  expect tab.address() == "/?plan=5-r1-6&frames=1&stones=1"
}

test "a copy of Thin Ankles is edited, undone and reloaded, and the bridge itself is left alone" {
  set_time_limit(120s)
  tab = open_quietly("thin-ankles")
  make_moves(tab, "yard>AB 4>B")
  copy_to_office(tab, "2. Thin Ankles")
  expect final_verdict(tab) == "par 6" and tab.is_disabled("Undo")
  enter(tab, "Weight of pier B", 6)
  expect final_verdict(tab) == "par 5"
  enter(tab, "Weight of pier D", 6)
  expect final_verdict(tab) == "par 4"
  tab.click("Undo")
  expect final_verdict(tab) == "par 5" and weights(tab, "B D") == "6 2"
  tab.reload()
  expect final_verdict(tab) == "par 5" and weights(tab, "B D") == "6 2"
  choose(tab, "thin-ankles")
  expect move_count(tab) == "2 moves" and verdict(tab) == "par 6"
}

test "every kind of field and button changes its own part, by pointer or by keyboard" {
  set_time_limit(120s)
  tab = open_link("office")
  is_by_key = each(true, false)
  for (target, text) in [
    ("Add a bay to tier 1", ""), ("Add a bay to tier 1", ""), ("Weight of pier C", "33"),
    ("Remove arch AB", ""), ("Span of arch BC", "3"), ("Shape of arch BC", "flat"),
    ("Add a tier", ""), ("First column of tier 2", "2"), ("Add a bay to tier 2", ""),
    ("Shape of arch EF", "pointed"), ("Weight of pier D", "7"), ("Add a tier", ""),
    ("Remove tier 3", ""), ("Frames", "2"), ("Add a stone", ""), ("Add a stone", ""),
    ("Stone 2", "9"), ("Remove stone 1", ""), ("Name", "z y"), ("Play", ""),
  ] {
    if text != "" {
      tab.type(target, text)
    } else if is_by_key {
      tab.press_in(target, "enter")
    } else {
      tab.click(target)
    }
  }

  expect tab.address() == "/?plan=12-r1-33-f3-12_c2-7-r1-12-p1-12&frames=2&stones=9&name=z%20y"
}

test "a name stops at 40 characters, and is undone in one step" {
  set_time_limit(120s)
  tab = open_link("office")
  enter(tab, "Weight of pier A", 20)
  tab.type("Name", "x".repeat(41))
  expect tab.value("Name") == "x".repeat(40)
  expect news(tab) == "That can't be done. A name has at most 40 characters."
  tab.press_in("Play", "z")
  expect tab.value("Name") == "" and weights(tab, "A") == "20"
  tab.press("y")
  expect tab.value("Name") == "x".repeat(40)
}

test "an edit takes the old verdict away at once, and one that's overtaken is never shown" {
  set_time_limit(300s)
  tab = open_quietly("mill-race")
  copy_to_office(tab, "12. The Great Aqueduct")
  expect final_verdict(tab) == "par 20"
  enter(tab, "Weight of pier A", 60)
  expect verdict(tab) == "checking…"
  tab.click("Bridges")
  tab.click("New design")
  wait(60s)
  expect verdict(tab) == "par 2"
}

test "the game's keys still pick a shape by its first letter" {
  set_time_limit(120s)
  tab = open_link("plan=12-f1-12&frames=1")
  tab.click("Edit")
  tab.resize(390, 800)
  tab.press_in("Shape of arch AB", "r")
  expect tab.texts(css(".thrust")) == ["6", "6"]
}

test "a weight that's still being typed counts when Play is tapped" {
  set_time_limit(120s)
  tab = open_link("office")
  tab.resize(390, 800)
  tab.type("Weight of pier B", "25")
  tab.tap("Play")
  expect tab.address() == "/?plan=12-r1-25&frames=1"
}

test "pressing things at random in the office breaks nothing" {
  set_time_limit(300s)
  open_link("office").run_random_steps(60)
}
