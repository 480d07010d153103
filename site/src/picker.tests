import test_tabs { css, open_tab }
import ./player { choose, detail, make_moves, move_count }

with test_tabs

const at_par = "yard>AB AB>BC BC>yard"
const one_over = "yard>AB AB>yard yard>BC BC>yard"

test "a finished bridge is rated, and leads to the next" {
  tab = open_tab("/")
  make_moves(tab, one_over)
  expect detail(tab) == "It can be done with 1 move fewer."
  expect tab.count(css(".news .earned")) == 2 and tab.count(css(".bunting")) == 2
  tab.click("Next bridge")
  expect tab.is_visible("2. Thin Ankles") and tab.address() == "/?bridge=thin-ankles"
  expect move_count(tab) == "0 moves" and tab.is_disabled("Undo")
}

test "the best score is kept, whichever of two tabs finishes last" {
  set_time_limit(120s)
  (first, second) = (open_tab("/"), open_tab("/"))
  (earlier, later) = each((at_par, one_over), (one_over, at_par))
  make_moves(first, earlier)
  make_moves(second, later)
  first.reload()
  expect first.is_visible("2. Thin Ankles")
  first.click("Bridges")
  expect first.texts(css("[data-bridge] small"))[..2] == ["best 3, par 3", "par 6"]
  expect first.count(css(".earned")) == 3 and first.count(css(".thumbnail.built")) == 1
}

test "a bridge that falls as its last frame comes out earns nothing" {
  tab = open_tab("/?bridge=thin-ankles")
  make_moves(tab, "yard>AB 4>B AB>BC BC>CD CD>yard")
  tab.click("Bridges")
  expect tab.texts(css("[data-bridge=thin-ankles] small")) == ["par 6"]
}

test "a smaller bridge can be chosen with a piece in hand" {
  tab = open_tab("/?bridge=great-aqueduct")
  tab.click("stone of 10")
  tab.focus("pier O")
  choose(tab, "mill-race")
  expect tab.texts(css(".gauge")) == ["A 0/6", "B 0/4", "C 0/6"]
}
