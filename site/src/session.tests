import random
import test_tabs { BrowserTab, css }
import ./forces { first_to_give_way }
import ./notation { bridge }
import ./player {
  carry_out, choose, enter, listed, make_moves, move_count, news, open_link, open_quietly,
  own_bridges, remove, tune_ford,
}
import ./samples { ford, ford_key, plank, plank_key }
import ./solver { legal_moves }
import ./works { Works }

with test_tabs

test "a half-built bridge is still there after a reload, or a look at another" {
  tab = open_quietly("thin-ankles")
  make_moves(tab, "yard>AB 4>B AB>BC")
  if each(true, false) {
    tab.reload()
  } else {
    choose(tab, "mill-race")
    choose(tab, "thin-ankles")
  }

  expect move_count(tab) == "3 moves" and tab.texts(css(".gauge"))[1] == "B 6/6"
}

test "choosing the bridge that has just fallen leaves its last move to be undone" {
  tab = open_quietly("thin-ankles")
  make_moves(tab, "yard>AB AB>BC")
  choose(tab, "thin-ankles")
  tab.press("z")
  expect move_count(tab) == "1 move"
}

test "Redo lasts until another bridge is chosen, though this one is chosen again or renamed" {
  set_time_limit(120s)
  tab = open_link(ford)
  make_moves(tab, "yard>AB 4>B")
  tab.click("Undo")
  choose(tab, ford_key)
  expect move_count(tab) == "1 move" and tab.is_enabled("Redo")
  tab.click("Edit")
  tab.type("Name", "Weir")
  tab.click("Play")
  expect move_count(tab) == "1 move" and tab.is_enabled("Redo")
  choose(tab, "mill-race")
  choose(tab, ford_key)
  expect tab.texts(css("h2")) == ["Weir"]
  expect move_count(tab) == "1 move" and tab.is_disabled("Redo")
}

test "a bridge that has been finished starts afresh" {
  tab = open_quietly("mill-race")
  make_moves(tab, "yard>AB AB>BC BC>yard")
  if each(true, false) { tab.reload() } else { choose(tab, "mill-race") }
  expect move_count(tab) == "0 moves" and tab.is_disabled("Undo")
}

const frame_in_ab = `{"carry":[{"frame":"yard"},{"at":4}]}`

fn save_of(slug: Str, moves: Str) -> Text { `{"moves":{"` + slug + `":[` + moves + "]}}" }

test "a damaged save is followed for as far as the rules allow" {
  (rest, count) = each(
    (`"wait",{"carry":[{"stone":0},{"at":1}]}`, "1 move"),
    (`{"carry":[{"stone":9},{"at":99}]}`, "1 move"),
    ("rubble", "0 moves"),
  )
  tab = open_quietly("thin-ankles")
  tab.store(:local, "attempts", save_of("thin-ankles", "{frame_in_ab},{rest}"))
  tab.reload()
  expect move_count(tab) == count
}

test "the game goes on when nothing can be saved, and says so" {
  tab = open_quietly("mill-race")
  (before, after) = each(("", "yard>AB AB>BC BC>yard"), ("yard>AB", "AB>BC BC>yard"))
  make_moves(tab, before)
  tab.set_storage_full(true)
  make_moves(tab, after)
  expect news(tab) == "The bridge stands!"
  expect tab.has_text(css("body"), "couldn't be saved")
}

test "scores and moves from before there were designs still open" {
  set_time_limit(120s)
  tab = open_link("{plank_key}&name=One")
  tab.store(:local, "scores", `{"best":{"mill-race":4}}`)
  tab.store(:local, "attempts", `{"moves":{"thin-ankles":[{"carry":[{"frame":"yard"},{"at":4}]}]}}`)
  make_moves(tab, "yard>AB AB>yard")
  tab.visit("/")
  expect tab.texts(css("h2")) == ["2. Thin Ankles"] and move_count(tab) == "1 move"
  tab.click("Bridges")
  expect tab.texts(css("[data-bridge=mill-race] small")) == ["best 4, par 3"]
}

// Two tabs.

// `line` has the bridge after each move that still counts. It's too short to finish the bridge.
test "whatever is played, in either of two tabs, is still there to go on with or to undo" {
  set_time_limit(300s)
  var rng = random.new(each(1, 2, 3)), line: List<Works> = [bridge("upstairs")]
  tabs = [open_quietly("upstairs"), open_quietly("upstairs")]
  for keys in ["", "", "z y", "", "z", "", "r z", "", "r", ""] {
    tab = tabs[rng.below(2)]
    current = copy line[line.size - 1]
    if keys == "" and first_to_give_way(current) is none {
      moves = legal_moves(current)
      move = moves[rng.below(moves.size)]
      carry_out(tab, current, move)
      line.push(current.after(move) else panic("a legal move was refused"))
    }

    for key in keys.words() { tab.press(key) }
    if keys == "z" { _ = line.pop() }
    if keys == "r" { line.truncate(1) }
    before = sight_of(tab)
    if rng.below(2) == 0 {
      tab.reload()
    } else {
      choose(tab, "mill-race")
      choose(tab, "upstairs")
    }

    expect move_count(tab) == (line.size - 1).with_noun("move", "moves")
    expect tabs.all(either => sight_of(either) == before)
  }
}

fn sight_of(tab: BrowserTab) -> List<Text> {
  tab.texts(css(".gauge, .load")) + [move_count(tab), news(tab)]
}

test "play on another bridge in another tab leaves this one's hand, Redo and save alone" {
  (here, there) = (open_quietly("thin-ankles"), open_quietly("mill-race"))
  make_moves(here, "yard>AB 4>B")
  here.press("z")
  here.click("stone of 4")
  make_moves(there, "yard>AB AB>BC")
  expect here.attribute("stone of 4", "aria-pressed") == "true" and here.is_enabled("Redo")
  here.reload()
  expect move_count(here) == "1 move"
}

test "a piece that's held is let go when another tab brings the bridge down" {
  (here, there) = (open_quietly("thin-ankles"), open_quietly("thin-ankles"))
  here.click("stone of 4")
  here.hover("pier B")
  make_moves(there, "yard>AB AB>BC")
  expect here.texts(css(".culprit .gauge")) == ["B 6/4"]
}

test "a refusal goes when another tab changes the game" {
  (here, there) = (open_quietly("long-reach"), open_quietly("long-reach"))
  make_moves(here, "yard>AB")
  here.press_in("arch AB", "enter")
  expect news(here) == "That frame has to stay until its keystone drops."
  there.press("w")
  expect news(here) == "A keystone is on its way down. Make another move, or wait."
}

test "neither a move nor another tab's save is lost, though this tab hadn't heard of that" {
  (slug, count) = each(("slow-mortar", "1 move"), ("thin-ankles", "2 moves"))
  tab = open_quietly("thin-ankles")
  tab.store(:local, "attempts", save_of(slug, frame_in_ab), is_heard: false)
  make_moves(tab, "4>B")
  expect move_count(tab) == count
  tab.visit("/?bridge={slug}")
  expect move_count(tab) == count and tab.count(css(".arch")) == 1
}

test "finishing a bridge starts it afresh in another tab, and a rename doesn't reach that tab" {
  set_time_limit(120s)
  (here, there) = (open_link(plank), open_link(plank))
  make_moves(there, "yard>AB AB>yard")
  expect move_count(here) == "0 moves" and move_count(there) == "2 moves"
  there.click("Edit")
  there.type("Name", "Weir")
  there.click("Play")
  expect here.texts(css("h2")) == ["Plank"] and own_bridges(here) == ["Weir", "best 2, par 2"]
}

test "a version that's replaced in another tab keeps its moves, and only a move lists it again" {
  set_time_limit(120s)
  here = open_link(ford)
  make_moves(here, "yard>AB")
  there = tune_ford()
  there.click("Play")
  expect move_count(here) == "1 move" and listed(there) == "Ford, par 5"
  make_moves(here, "4>CD")
  expect news(here) == "A stone can only go on a pier that's been built, or back to the yard."
  expect listed(there) == "Ford, par 5"
  here.press("escape")
  make_moves(here, "4>B")
  expect move_count(here) == "2 moves" and listed(there) == "Ford, par 5, Ford, par 6"
  expect move_count(there) == "0 moves"
}

test "a finished bridge that's replaced in another tab stays finished" {
  set_time_limit(120s)
  (here, there) = (open_link(plank), open_link(plank))
  make_moves(here, "yard>AB AB>yard")
  there.click("Edit")
  enter(there, "Weight of pier A", 7)
  there.click("Play")
  expect own_bridges(there) == ["Plank", "par 2"]
  expect news(here) == "The bridge stands!" and move_count(here) == "2 moves"
}

test "a bridge that's removed in another tab starts afresh here, and is listed again if it's played" {
  set_time_limit(120s)
  (here, there) = (open_link("{plank_key}&name=One"), open_link("{plank_key}&name=Two"))
  make_moves(here, "yard>AB")
  expect own_bridges(there) == ["Two", "par 2"]
  remove(there, "Two")
  expect move_count(here) == "0 moves" and own_bridges(there).is_empty()
  make_moves(here, "yard>AB")
  expect own_bridges(there) == ["One", "par 2"]
}

test "a finished bridge that's removed in another tab starts afresh, and can earn a new best" {
  set_time_limit(120s)
  (here, there) = (open_link(plank), open_link(plank))
  make_moves(here, "yard>AB AB>yard")
  remove(there, "Plank")
  expect move_count(here) == "0 moves" and here.is_disabled("Undo") and here.is_disabled("Redo")
  expect own_bridges(there).is_empty()
  make_moves(here, "yard>AB AB>yard")
  expect own_bridges(there) == ["Plank", "best 2, par 2"]
}

// It's built, finished or fallen, and then each key leaves something else to undo or redo.
test "whatever state its game is in, a bridge that's removed in another tab starts afresh" {
  set_time_limit(300s)
  moves = each("yard>AB", "yard>AB 1>A AB>yard", "yard>AB AB>yard")
  keys = each("", "z z z", "r")
  (here, there) = (open_link("plan=5-r1-6&frames=1&stones=1"), open_quietly("mill-race"))
  make_moves(here, moves)
  for key in keys.words() { here.press(key) }
  remove(there, "Untitled bridge")
  expect move_count(here) == "0 moves" and here.is_disabled("Undo") and here.is_disabled("Redo")
  expect own_bridges(there).is_empty()
}

// The tab hears of nothing. In the second case, the bridge has since been opened and started over.
test "a tab that has missed a removal never lists the bridge as finished with no best" {
  set_time_limit(120s)
  (save, count, tiles) = each(
    (`{"moves":{}}`, "0 moves", ""),
    (`{"moves":{"` + plank_key + `":[]}}`, "2 moves", "Plank; best 2, par 2"),
  )
  tab = open_link(plank)
  make_moves(tab, "yard>AB AB>yard")
  tab.store(:local, "attempts", save, is_heard: false)
  for key in ["scores", "designs"] { tab.store(:local, key, none, is_heard: false) }
  for key in ["z", "y"] { tab.press(key) }
  expect move_count(tab) == count
  tab.visit("/")
  expect own_bridges(tab).join("; ") == tiles
}
