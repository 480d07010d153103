import test_tabs { BrowserTab, css }
import ./player {
  copy_to_office, enter, final_verdict, make_moves, move_count, open_link, open_quietly,
  own_bridges,
}
import ./samples { toll }

with test_tabs

// Returns the query of the link, which has to be a whole one.
fn copy_link(tab: BrowserTab) -> Text {
  tab.click("Copy link")
  copied = tab.copied() else panic("nothing was copied")
  expect copied == tab.value("Link") and copied.starts_with("http") and tab.is_visible("Copied.")
  copied.cut_text("/?").1 else panic("the link has no query")
}

test "the office's link follows the draft" {
  set_time_limit(120s)
  tab = open_quietly("mill-race")
  copy_to_office(tab, "2. Thin Ankles")
  expect copy_link(tab) == "plan=12-r1-2-r1-8-r1-2&frames=1&stones=4&name=Thin%20Ankles"
  enter(tab, "Weight of pier B", 6)
  expect not tab.is_visible("Copied.")
  expect copy_link(tab) == "plan=12-r1-6-r1-8-r1-2&frames=1&stones=4&name=Thin%20Ankles"
}

test "the game's link has the design, and none of the other fields that it was opened with" {
  tab = open_link("par=3&{toll}#top")
  expect copy_link(tab) == toll
}

test "a link shows exactly the name that was given, in a browser with nothing saved" {
  set_time_limit(120s)
  name = each("Tom & Zoë's <b>50%</b> #1?", "a+b %41 \\ 🌉.")
  tab = open_link(toll)
  tab.click("Edit")
  tab.type("Name", name)
  other = open_link(copy_link(tab), browser: "other")
  expect other.texts(css("h2")) == [name] and final_verdict(other) == "par 11"
  expect own_bridges(other) == [name, "par 11"]

  tab.click("Play")
  tab.reload()
  expect tab.texts(css("h2")) == [name] and own_bridges(tab) == [name, "par 11"]
}

test "Edit leads back to the office with its Undo, and each version keeps its own moves" {
  set_time_limit(120s)
  tab = open_link("office")
  tab.click("Play")
  make_moves(tab, "yard>AB")
  tab.click("Edit")
  enter(tab, "Weight of pier A", 20)
  tab.click("Play")
  expect move_count(tab) == "0 moves"
  tab.click("Edit")
  tab.click("Undo")
  tab.click("Play")
  expect move_count(tab) == "1 move" and tab.address() == "/?plan=12-r1-12&frames=1"
}
