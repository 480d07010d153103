import test_tabs { BrowserTab, css }
import ./player { make_moves, move_count, open_quietly }

with test_tabs

fn choose(tab: BrowserTab, slug: Str) {
  tab.click("Bridges")
  tab.click(css("[data-bridge={slug}]"))
}

test "a half-built bridge is still there after a reload, or a look at another" {
  tab = open_quietly("thin-ankles")
  make_moves(tab, "yard>AB 4>B AB>BC")
  if each(true, false) {
    tab.reload()
  } else {
    choose(tab, "mill-race")
    choose(tab, "thin-ankles")
  }

  expect move_count(tab) == "3 moves" and tab.texts(css(".gauge"))[1] == "B 6/6"
}

test "choosing the bridge that has just fallen leaves its last move to be undone" {
  tab = open_quietly("thin-ankles")
  make_moves(tab, "yard>AB AB>BC")
  choose(tab, "thin-ankles")
  tab.press("z")
  expect move_count(tab) == "1 move"
}
