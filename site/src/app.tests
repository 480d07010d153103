import test_tabs { css, open_tab }
import ./player { detail, make_moves, move_count, news }

with test_tabs

test "the first bridge starts as three piers and two outlines" {
  tab = open_tab("/")
  expect tab.texts(css("h2")) == ["1. The Mill Race"]
  expect tab.count(css(".pier")) == 3 and tab.count(css(".outline")) == 2
}

test "a collapse names the first pier to give way, and Undo puts the bridge back" {
  tab = open_tab("/?bridge=thin-ankles")
  make_moves(tab, "yard>AB AB>BC")
  expect news(tab)
    == "Pier B gave way first. It was pushed 6 to the right, and its load of 8 resists only 4."
  expect tab.texts(css(".culprit .gauge")) == ["B 6/4"]
  expect tab.attribute(css(".culprit"), "transform") == "translate(120 -96)"
  expect tab.count(css(".falling .pier")) == 1 and tab.count(css(".falling .arch")) == 2
  expect tab.count(css(".target")) == 0

  tab.click("Undo")
  expect tab.count(css(".falling")) == 0 and move_count(tab) == "1 move"
  make_moves(tab, "4>B AB>BC")
  expect tab.count(css(".falling")) == 0 and move_count(tab) == "3 moves"
}

// Without arch BC, pier C carries only 10, against a thrust of 6 from CD.
test "a collapse that spreads lists the piers that followed" {
  tab = open_tab("/?bridge=belfry")
  make_moves(tab, "yard>CD 2>C CD>BC 6>B BC>yard 2>yard 6>yard")
  expect news(tab).starts_with("Pier B gave way first. It was pushed 6 to the left")
  expect detail(tab) == "That unbalanced pier C."
  expect tab.count(css(".falling .pier")) == 2
}

test "the rules show the tag that they explain, and keep keys from the game" {
  set_time_limit(120s)
  tab = open_tab("/?bridge=belfry")
  tab.click("arch AB")
  tab.click("Rules")
  expect tab.texts(css("dialog .gauge"))[1] == "B 6/7"
  tab.press("r")
  tab.press("escape")
  expect tab.count(css("dialog")) == 0 and move_count(tab) == "1 move"
}

test "sound stays off after a reload" {
  tab = open_tab("/")
  tab.click("Turn sound off")
  tab.reload()
  expect tab.is_visible("Turn sound on")
}
