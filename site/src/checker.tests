import json
import test_tabs { BrowserTab, becomes_true, css, wait }
import ./player {
  choose, detail, final_verdict, make_moves, move_count, news, open_link, own_bridges, verdict,
}
import ./samples { plank, plank_key, toll, toll_key }
import ./shelf { Shelf }

with test_tabs

const endless = "plan=60-r1-60-r1-60-r1-60-r1-60-r1-60-r1-60-r1-60-r1-60-f1-1&frames=2&stones=1,2"

test "a design has its par, and earns stars by it" {
  set_time_limit(120s)
  (query, par, moves, stars) = each(
    (plank_key, "par 2", "yard>AB AB>yard", 3),
    ("plan=5-r1-6&frames=1&stones=1", "par 3", "yard>AB 1>A AB>yard", 3),
    ("plan=5-r1-6&frames=1&stones=1&par=4", "par 3", "yard>AB 1>B 1>A AB>yard", 2),
  )
  tab = open_link(query)
  expect final_verdict(tab) == par
  make_moves(tab, moves)
  expect tab.count(css(".news .earned")) == stars
}

test "a design that can't be finished says so, and its hint doesn't ask for an Undo" {
  tab = open_link(each("plan=5-r1-6&frames=1", "plan=2-r1-2&frames=1&stones=4"))
  expect final_verdict(tab) == "can't be finished"
  tab.click("Hint")
  expect news(tab) == "This bridge can't be finished, even from the start."
}

test "a link to The Toll House's design has par 11, and the bridge itself gains no score by it" {
  set_time_limit(120s)
  tab = open_link("{toll}&par=3")
  expect tab.texts(css("h2")) == ["Toll"] and final_verdict(tab) == "par 11"
  make_moves(tab, "yard>AB AB>BC 2>C 8>B BC>CD CD>EF EF>GH GH>yard 2>B yard>FG FG>yard")
  expect tab.count(css(".news .earned")) == 3
  tab.click("Bridges")
  expect tab.texts(css("[data-bridge=toll-house] small")) == ["par 11"]
}

test "moves can be made while a huge design is checked, and then par and Hint both give up" {
  set_time_limit(300s)
  tab = open_link(endless)
  make_moves(tab, "yard>AB")
  expect move_count(tab) == "1 move" and verdict(tab) == "checking…"
  expect final_verdict(tab) == "too large to check"
  tab.click("Hint")
  expect becomes_true(60s, () => news(tab).starts_with("This bridge is too large to check"))
}

test "a verdict that was on its way is never given to the next bridge" {
  set_time_limit(120s)
  tab = open_link(endless)
  tab.click("Bridges")
  expect verdict(tab) == "checking…"
  choose(tab, "mill-race")
  wait(60s)
  expect verdict(tab) == "par 3"
}

// Both stones have to go on J. That's two moves more than the search expects, so it tries too much.
test "a design whose par isn't known keeps its best score, but earns no stars" {
  set_time_limit(300s)
  tab = open_link(endless.replace("stones=1,2", "stones=5,6"))
  expect final_verdict(tab) == "too large to check"
  make_moves(tab, "5>J 6>J yard>AB AB>BC BC>CD CD>DE DE>EF EF>FG FG>GH GH>HI HI>IJ IJ>yard")
  expect news(tab) == "The bridge stands!" and tab.count(css(".rating")) == 0
  expect detail(tab) == "There are no stars until its par is known."
  expect own_bridges(tab) == ["Untitled bridge", "best 12, too large to check"]
  expect tab.count(css(".own .rating")) == 0
}

test "a long verdict leaves the buttons in one row on a phone" {
  set_time_limit(120s)
  tab = open_link("plan=5-r1-6&frames=1")
  tab.resize(360, 740)
  expect final_verdict(tab) == "can't be finished" and not tab.overflows_horizontally(css("html"))
  expect tab.bounding_box("Start over").y == tab.bounding_box("Wait").y
}

// Opens The Mill Race, with these designs listed as if their links had been opened in turn.
fn open_with_listed(keys: [Text]) -> BrowserTab {
  tab = open_link("bridge=mill-race")
  tab.store(:local, "designs", json.encode(Shelf { names: Map.of(keys, key => (key, "")) }))
  tab.reload()
  tab
}

test "each of 101 small designs gets its verdict, and the last earns its stars" {
  set_time_limit(300s)
  tab = open_with_listed(List.filled_by(100, i => "plan={11 + i / 10}-r1-{11 + i % 10}&frames=1"))
  tab.visit("/?{plank}")
  tab.visit("/?bridge=mill-race")
  expect own_bridges(tab).count(text => text == "par 2") == 101
  tab.reload()
  expect own_bridges(tab).count(text => text == "par 2") == 101
  choose(tab, plank_key)
  make_moves(tab, "yard>AB AB>yard")
  expect tab.count(css(".news .earned")) == 3
}

// A round arch of one column pushes by 6, and a pier resists that if it weighs at least 6. The
// slow design takes many pauses to check, and the others come in long runs that take none.
test "every listed bridge gets its own verdict, however long the list is and whatever is in it" {
  set_time_limit(600s)
  (count, slow_at) = each((25, 25), (26, 0), (300, 130))
  var keys = List.filled_by(count, i => "plan={1 + i % 60}-r1-{60 - i / 60}&frames=1")
  var verdicts: List<Text> =
    List.filled_by(count, i => if i % 60 < 5 { "can't be finished" } else { "par 2" })
  keys.insert(slow_at, toll_key)
  verdicts.insert(slow_at, "par 11")
  expect own_bridges(open_with_listed(keys)).filter(text => text != "Untitled bridge") == verdicts
}
