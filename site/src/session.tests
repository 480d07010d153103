import random
import test_tabs { BrowserTab, css }
import ./forces { first_to_give_way }
import ./notation { bridge }
import ./player { carry_out, choose, make_moves, move_count, news, open_quietly }
import ./solver { legal_moves }
import ./works { Works }

with test_tabs

test "a half-built bridge is still there after a reload, or a look at another" {
  tab = open_quietly("thin-ankles")
  make_moves(tab, "yard>AB 4>B AB>BC")
  if each(true, false) {
    tab.reload()
  } else {
    choose(tab, "mill-race")
    choose(tab, "thin-ankles")
  }

  expect move_count(tab) == "3 moves" and tab.texts(css(".gauge"))[1] == "B 6/6"
}

test "choosing the bridge that has just fallen leaves its last move to be undone" {
  tab = open_quietly("thin-ankles")
  make_moves(tab, "yard>AB AB>BC")
  choose(tab, "thin-ankles")
  tab.press("z")
  expect move_count(tab) == "1 move"
}

// `line` has the bridge after each move that still counts. It's too short to finish the bridge.
test "whatever is played, in either of two tabs, is still there to go on with or to undo" {
  set_time_limit(300s)
  var rng = random.new(each(1, 2, 3)), line: List<Works> = [bridge("upstairs")]
  tabs = [open_quietly("upstairs"), open_quietly("upstairs")]
  for keys in ["", "", "z y", "", "z", "", "r z", "", "r", ""] {
    tab = tabs[rng.below(2)]
    current = copy line[line.size - 1]
    if keys == "" and first_to_give_way(current) is none {
      moves = legal_moves(current)
      move = moves[rng.below(moves.size)]
      carry_out(tab, current, move)
      line.push(current.after(move) else panic("a legal move was refused"))
    }

    for key in keys.words() { tab.press(key) }
    if keys == "z" { _ = line.pop() }
    if keys == "r" { line.truncate(1) }
    before = sight_of(tab)
    if rng.below(2) == 0 {
      tab.reload()
    } else {
      choose(tab, "mill-race")
      choose(tab, "upstairs")
    }

    expect move_count(tab) == (line.size - 1).with_noun("move", "moves")
    expect tabs.all(either => sight_of(either) == before)
  }
}

fn sight_of(tab: BrowserTab) -> List<Text> {
  tab.texts(css(".gauge, .load")) + [move_count(tab), news(tab)]
}

test "a bridge that has been finished starts afresh" {
  tab = open_quietly("mill-race")
  make_moves(tab, "yard>AB AB>BC BC>yard")
  if each(true, false) { tab.reload() } else { choose(tab, "mill-race") }
  expect move_count(tab) == "0 moves" and tab.is_disabled("Undo")
}

test "play on another bridge in another tab leaves this one's hand, Redo and save alone" {
  (here, there) = (open_quietly("thin-ankles"), open_quietly("mill-race"))
  make_moves(here, "yard>AB 4>B")
  here.press("z")
  here.click("stone of 4")
  make_moves(there, "yard>AB AB>BC")
  expect here.attribute("stone of 4", "aria-pressed") == "true" and here.is_enabled("Redo")
  here.reload()
  expect move_count(here) == "1 move"
}

test "a piece that's held is let go when another tab brings the bridge down" {
  (here, there) = (open_quietly("thin-ankles"), open_quietly("thin-ankles"))
  here.click("stone of 4")
  here.hover("pier B")
  make_moves(there, "yard>AB AB>BC")
  expect here.texts(css(".culprit .gauge")) == ["B 6/4"]
}

const frame_in_ab = `{"carry":[{"frame":"yard"},{"at":4}]}`

fn save_of(slug: Str, moves: Str) -> Text { `{"moves":{"` + slug + `":[` + moves + "]}}" }

test "neither a move nor another tab's save is lost, though this tab hadn't heard of that" {
  (slug, count) = each(("slow-mortar", "1 move"), ("thin-ankles", "2 moves"))
  tab = open_quietly("thin-ankles")
  tab.store(:local, "attempts", save_of(slug, frame_in_ab), is_heard: false)
  make_moves(tab, "4>B")
  expect move_count(tab) == count
  tab.visit("/?bridge={slug}")
  expect move_count(tab) == count and tab.count(css(".arch")) == 1
}

test "a damaged save is followed for as far as the rules allow" {
  (rest, count) = each(
    (`"wait",{"carry":[{"stone":0},{"at":1}]}`, "1 move"),
    (`{"carry":[{"stone":9},{"at":99}]}`, "1 move"),
    ("rubble", "0 moves"),
  )
  tab = open_quietly("thin-ankles")
  tab.store(:local, "attempts", save_of("thin-ankles", "{frame_in_ab},{rest}"))
  tab.reload()
  expect move_count(tab) == count
}

test "the game goes on when nothing can be saved, and says so" {
  tab = open_quietly("mill-race")
  (before, after) = each(("", "yard>AB AB>BC BC>yard"), ("yard>AB", "AB>BC BC>yard"))
  make_moves(tab, before)
  tab.set_storage_full(true)
  make_moves(tab, after)
  expect news(tab) == "The bridge stands!"
  expect tab.has_text(css("body"), "couldn't be saved")
}
