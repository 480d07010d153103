import test_tabs { css }
import ./player { make_moves, move_count, news, open_link, open_quietly, own_bridges }
import ./samples { ford }

with test_tabs

test "a design falls by the same rules as the twelve, and has no next bridge when it stands" {
  tab = open_link("plan=5-r1-6&frames=1&stones=1")
  make_moves(tab, "yard>AB AB>yard")
  expect news(tab)
    == "Pier A gave way first. It was pushed 6 to the left, and its load of 11 resists only 5."
  tab.press("z")
  make_moves(tab, "1>A AB>yard")
  expect news(tab) == "The bridge stands!" and not tab.is_visible("Next bridge")
}

test "keys do nothing to the bridge that's hidden behind a bad link" {
  tab = open_link("bridge=mill-race")
  make_moves(tab, "yard>AB")
  tab.visit("/?plan=6-r1")
  tab.press(each("z", "r"))
  tab.visit("/?bridge=mill-race&frames=2")
  expect move_count(tab) == "1 move"
}

test "removing the bridge that's being played opens the first unfinished one, with empty hands" {
  set_time_limit(120s)
  tab = open_quietly("mill-race")
  make_moves(tab, "yard>AB AB>BC BC>yard")
  tab.visit("/?{ford}")
  tab.click("stone of 4")
  expect tab.count(css(".target[aria-pressed=true]")) == 1
  player.remove(tab, "Ford")
  tab.click("Close")
  expect tab.texts(css("h2")) == ["2. Thin Ankles"] and tab.address() == "/?bridge=thin-ankles"
  expect move_count(tab) == "0 moves" and tab.count(css(".target[aria-pressed=true]")) == 0
  expect own_bridges(tab).is_empty()
}
