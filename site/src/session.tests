import random
import test_tabs { BrowserTab, css }
import ./forces { first_to_give_way }
import ./notation { bridge }
import ./player { carry_out, make_moves, move_count, news, open_quietly }
import ./solver { legal_moves }
import ./works { Works }

with test_tabs

fn choose(tab: BrowserTab, slug: Str) {
  tab.click("Bridges")
  tab.click(css("[data-bridge={slug}]"))
}

test "a half-built bridge is still there after a reload, or a look at another" {
  tab = open_quietly("thin-ankles")
  make_moves(tab, "yard>AB 4>B AB>BC")
  if each(true, false) {
    tab.reload()
  } else {
    choose(tab, "mill-race")
    choose(tab, "thin-ankles")
  }

  expect move_count(tab) == "3 moves" and tab.texts(css(".gauge"))[1] == "B 6/6"
}

test "choosing the bridge that has just fallen leaves its last move to be undone" {
  tab = open_quietly("thin-ankles")
  make_moves(tab, "yard>AB AB>BC")
  choose(tab, "thin-ankles")
  tab.press("z")
  expect move_count(tab) == "1 move"
}

// `line` has the bridge after each move that still counts. It's too short to finish the bridge.
test "whatever is played, in either of two tabs, is still there to go on with or to undo" {
  set_time_limit(300s)
  var rng = random.new(each(1, 2, 3)), line: List<Works> = [bridge("upstairs")]
  tabs = [open_quietly("upstairs"), open_quietly("upstairs")]
  for keys in ["", "", "z y", "", "z", "", "r z", "", "r", ""] {
    tab = tabs[rng.below(2)]
    current = copy line[line.size - 1]
    if keys == "" and first_to_give_way(current) is none {
      moves = legal_moves(current)
      move = moves[rng.below(moves.size)]
      carry_out(tab, current, move)
      line.push(current.after(move) else panic("a legal move was refused"))
    }

    for key in keys.words() { tab.press(key) }
    if keys == "z" { _ = line.pop() }
    if keys == "r" { line.truncate(1) }
    before = sight_of(tab)
    if rng.below(2) == 0 {
      tab.reload()
    } else {
      choose(tab, "mill-race")
      choose(tab, "upstairs")
    }

    expect move_count(tab) == (line.size - 1).with_noun("move", "moves")
    expect tabs.all(either => sight_of(either) == before)
  }
}

fn sight_of(tab: BrowserTab) -> List<Text> {
  tab.texts(css(".gauge, .load")) + [move_count(tab), news(tab)]
}
