import test_tabs { css, open_tab, wait }
import ./player { final_verdict, make_moves, move_count, news, open_link }

with test_tabs

test "waiting costs a move, and is only offered while a keystone hangs" {
  tab = open_tab("/?bridge=long-reach")
  expect tab.is_disabled("Wait")
  tab.click("arch BC")
  expect tab.texts(css(".hoist")) == ["2 to go"]
  tab.click("Wait")
  expect tab.texts(css(".hoist")) == ["1 to go"] and tab.count(css(".keystone.hanging")) == 1
  tab.press("w")
  tab.press("w")
  expect tab.count(css(".keystone.hanging")) == 0 and move_count(tab) == "3 moves"
}

test "Undo and Redo step through the moves, and through starting over" {
  tab = open_tab("/")
  make_moves(tab, "yard>AB AB>BC")
  tab.click("Start over")
  expect move_count(tab) == "0 moves" and tab.count(css(".arch")) == 0
  tab.press("z")
  tab.press("z")
  expect move_count(tab) == "1 move"
  tab.click("Redo")
  expect move_count(tab) == "2 moves" and tab.count(css(".arch")) == 2
}

test "a key that changes the bridge puts the held piece back, as Escape does" {
  tab = open_tab("/")
  tab.click("arch AB")
  tab.click("arch AB")
  expect tab.count(css(".target[aria-pressed=true]")) == 1
  tab.press(each("escape", "z", "r"))
  expect tab.count(css(".target[aria-pressed=true]")) == 0 and tab.count(css(".target.open")) == 0
}

test "a hint names and marks the next move, until the bridge changes" {
  tab = open_tab("/?bridge=thin-ankles")
  make_moves(tab, "yard>AB")
  tab.click("Hint")
  expect news(tab) == "Move the stone of 4 to pier B. You can finish in 5 more moves."
  expect tab.count(css(".hinted")) == 2 and tab.count(css(".hinted[aria-label='pier B']")) == 1
  make_moves(tab, "4>B")
  expect tab.count(css(".hinted")) == 0
}

// Fetching the stone too early costs a move, so the bridge takes one more than its par of 7.
test "following the hints after a wasted move finishes in as many moves as they promise" {
  set_time_limit(120s)
  tab = open_tab("/?bridge=slow-mortar")
  make_moves(tab, "6>A")
  for left in reverse 1..=7 {
    tab.click("Hint")
    wait(1s)
    (advice, some(promise)) = news(tab).cut_text(". ") else panic("there was no hint")
    expect promise
      == if left == 1 {
        "That finishes the bridge."
      } else {
        "You can finish in {left} more moves."
      }

    make_moves(tab, notation_for(advice))
  }

  expect news(tab) == "The bridge stands!" and move_count(tab) == "8 moves"
}

fn notation_for(advice: Str) -> Text {
  match advice.words().list() {
    ["Wait", "for", "the", "keystone"] => "wait"
    ["Move", "a", "frame", "from", _, from, "to", _, to] => "{from}>{to}"
    ["Move", "the", "stone", "of", weight, "to", _, to] => "{weight}>{to}"
    else => panic("the hint names no move")
  }
}

test "with equal stones, a hint's words and its mark pick the same one" {
  (first, other) = each(("115", "167"), ("167", "115"))
  tab = open_link("plan=2-r1-2&frames=1&stones=4,4")
  expect final_verdict(tab) == "par 4"
  make_moves(tab, "yard>AB")
  tab.press_in(css(".target[x='{first}']"), "enter")
  tab.press_in("pier A", "enter")
  tab.click("Hint")
  expect news(tab) == "Move the stone of 4 in the yard to pier B. You can finish in 2 more moves."
  expect tab.count(css(".hinted")) == 2 and tab.count(css(".hinted[aria-label='pier B']")) == 1
  expect tab.attribute(css(".hinted[aria-label='stone of 4 in the yard']"), "x") == other
  expect tab.is_visible("stone of 4 on pier A")
}

test "a hint says when there's no way on" {
  tab = open_tab("/?bridge=three-shapes")
  make_moves(tab, "yard>AB")
  tab.click("Hint")
  expect news(tab) == "This bridge can't be finished from here. Undo a move, and ask again."
}

test "a hint that's overtaken by a move is never shown" {
  tab = open_tab("/?bridge=great-aqueduct")
  tab.click("Hint")
  expect news(tab) == "The master mason is thinking…"
  tab.click("arch CD")
  wait(5s)
  expect news(tab) == "A keystone is on its way down. Make another move, or wait."
}
