import test_tabs { css, open_tab }
import ./player { detail, make_moves, move_count, news }

with test_tabs

test "the first bridge starts as three piers and two outlines" {
  tab = open_tab("/")
  expect tab.texts(css("h2")) == ["1. The Mill Race"]
  expect tab.count(css(".pier")) == 3 and tab.count(css(".outline")) == 2
}

test "a collapse names the first pier to give way, and Undo puts the bridge back" {
  tab = open_tab("/?bridge=thin-ankles")
  make_moves(tab, "yard>AB AB>BC")
  expect news(tab)
    == "Pier B gave way first. It was pushed 6 to the right, and its load of 8 resists only 4."
  expect tab.texts(css(".culprit .gauge")) == ["B 6/4"]
  expect tab.attribute(css(".culprit"), "transform") == "translate(120 -96)"
  expect tab.count(css(".falling .pier")) == 1 and tab.count(css(".falling .arch")) == 2
  expect tab.count(css(".target")) == 0

  tab.click("Undo")
  expect tab.count(css(".falling")) == 0 and move_count(tab) == "1 move"
  make_moves(tab, "4>B AB>BC")
  expect tab.count(css(".falling")) == 0 and move_count(tab) == "3 moves"
}

// Without arch BC, pier C carries only 10, against a thrust of 6 from CD.
test "a collapse that spreads lists the piers that followed" {
  tab = open_tab("/?bridge=belfry")
  make_moves(tab, "yard>CD 2>C CD>BC 6>B BC>yard 2>yard 6>yard")
  expect news(tab).starts_with("Pier B gave way first. It was pushed 6 to the left")
  expect detail(tab) == "That unbalanced pier C."
  expect tab.count(css(".falling .pier")) == 2
}

// H carries 8 against a thrust of 6 from GH, so it would have gone even if D had held.
test "a long collapse lists every pier that followed, in order" {
  set_time_limit(120s)
  tab = open_tab("/?bridge=market-bridge")
  make_moves(tab, "yard>AB yard>BC 6>B 10>B AB>yard BC>CD 10>C CD>FG 6>F FG>GH GH>HI")
  expect news(tab).starts_with("Pier D gave way first.")
  expect detail(tab)
    == "Next went pier H (already beyond its limit), and then pier C, and then pier B."
  expect tab.count(css(".pier")) == 8 and tab.count(css(".falling .pier")) == 7
  expect tab.count(css(".falling .arch")) == 6 and tab.count(css(".stone.falling")) == 2
}

// B and D are both pushed too hard by this move, and D doesn't need B's fall to bring it down.
test "a pier that was already beyond its limit isn't blamed on the first one's fall" {
  set_time_limit(120s)
  tab = open_tab("/?bridge=great-aqueduct")
  make_moves(tab, "yard>AB yard>CD AB>yard CD>EF")
  expect news(tab).starts_with("Pier B gave way first.")
  expect detail(tab) == "Next went pier D (already beyond its limit)."
}

test "of two piers that are equally far beyond their limits, the earlier letter is named" {
  set_time_limit(120s)
  tab = open_tab("/?bridge=market-bridge")
  make_moves(tab, "yard>AB yard>BC 6>B 10>B AB>CD BC>yard CD>GH GH>EF")
  expect news(tab)
    == "Pier A gave way first. It was pushed 29 to the left, and its load of 55 resists only 27."
  expect tab.texts(css(".culprit .gauge")) == ["A 29/27"]
}

test "the rules show the tag that they explain, and keep keys from the game" {
  set_time_limit(120s)
  tab = open_tab("/?bridge=belfry")
  tab.click("arch AB")
  tab.click("Rules")
  expect tab.texts(css("dialog .gauge"))[1] == "B 6/7"
  tab.press("r")
  tab.press("escape")
  expect tab.count(css("dialog")) == 0 and move_count(tab) == "1 move"
}

test "sound stays off after a reload" {
  tab = open_tab("/")
  tab.click("Turn sound off")
  tab.reload()
  expect tab.is_visible("Turn sound on")
}

// The piers weigh 68, 46 and 44, each tier's arches weigh 72, and the stones weigh 16.
test "the last bridge can be finished at par, and all of its weight is drawn into the ground" {
  set_time_limit(120s)
  tab = open_tab("/?bridge=great-aqueduct")
  make_moves(tab, "yard>AB yard>BC AB>CD BC>EF 10>F EF>FG CD>GH FG>LM GH>IJ 6>J")
  make_moves(tab, "10>E IJ>JK JK>yard 6>L LM>KL 10>H KL>NO 6>O NO>MN MN>yard")
  expect detail(tab) == "No mason could do it in fewer moves." and not tab.is_visible("Next bridge")
  loads = tab.texts(css(".load.grounded")).filter_map(figure => figure.to_int())
  expect loads.size == 4 and loads.sum() == 68 + 46 + 44 + 3 * 72 + 16
}

test "a second stone stacks on the first, on top of their pier" {
  tab = open_tab("/?bridge=long-reach")
  make_moves(tab, "8>B")
  tab.click("stone of 6")
  tab.click("stone of 8")
  expect tab.attribute("stone of 8", "x") == "340" and tab.attribute("stone of 8", "y") == "-123"
  expect tab.attribute("stone of 6", "y") == "-150" and tab.texts(css(".gauge"))[1] == "B 0/25"
}

test "saved scores that can't be read don't stop the game" {
  tab = open_tab("/")
  tab.store(:local, "scores", "rubble")
  tab.reload()
  make_moves(tab, "yard>AB AB>BC BC>yard")
  expect news(tab) == "The bridge stands!"
}

test "the page fits a phone, where only a wide bridge scrolls" {
  set_time_limit(120s)
  (slug, scrolls) = each(("mill-race", false), ("long-reach", true))
  tab = open_tab("/?bridge={slug}")
  tab.resize(360, 740)
  expect not tab.overflows_horizontally(css("html"))
  expect tab.overflows_horizontally(css(".board")) == scrolls
}

test "the yard comes out from behind the status bar when Tab reaches it" {
  set_time_limit(120s)
  tab = open_tab("/?bridge=great-aqueduct")
  tab.resize(800, 650)
  tab.press_in("arch NO", "tab")
  expect tab.is_focused("the yard")
  expect not tab.bounding_box("the yard").overlaps(tab.bounding_box(css("footer")))
}

// The bar has a different height at each of these widths, and scrolls away in the shortest window.
test "Tab shows every place and piece of the tallest bridge, in a window of any size" {
  set_time_limit(120s)
  (width, height) = each((1280, 641), (800, 641), (360, 641), (740, 360))
  tab = open_tab("/?bridge=great-aqueduct")
  tab.resize(width, height)
  tab.focus("Turn sound off")
  for _ in 0..tab.count(css(".target")) {
    tab.press("tab")
    (box, bar) = (tab.bounding_box(css(".target:focus")), tab.bounding_box(css("footer")))
    expect 0.0 <= box.y + box.height / 2.0 <= min(bar.y, F64(height))
  }
}

test "pressing things at random breaks nothing" {
  set_time_limit(300s)
  open_tab("/?bridge=upstairs").run_random_steps(60)
}
