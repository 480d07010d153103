import test_tabs { BrowserTab, css }
import ./player { copy_to_office, enter, open_link, own_bridges }

with test_tabs

const ford = "plan=12-r1-2-r1-8-r1-2&frames=1&stones=4&name=Ford"
const plank = "plan=6-r1-6&frames=1&name=Plank"
const replaces_ford = "Play replaces Ford in your bridges. Rename it to keep both."

fn warning(tab: BrowserTab) -> Text { tab.texts(css("footer.office .warning")).join("") }

// Reads Your bridges, and goes back to the screen that was showing.
fn listed(tab: BrowserTab) -> Text {
  tiles = own_bridges(tab)
  tab.click("Close")
  tiles.join(", ")
}

fn open_links(queries: [Str]) -> BrowserTab {
  tab = open_link(queries[0])
  for query in queries[1..] { tab.visit("/?{query}") }
  tab
}

fn edit_first_listed(tab: BrowserTab) {
  tab.click("Bridges")
  tab.click(css(".own li:first-child .tile"))
  tab.click("Edit")
}

// Ford is listed at par 6, and the draft continues it at par 5.
fn tune_ford() -> BrowserTab {
  tab = open_link(ford)
  tab.click("Edit")
  enter(tab, "Weight of pier B", 6)
  expect warning(tab) == replaces_ford
  tab
}

test "each new version takes the old one's place, and the office says so first" {
  set_time_limit(120s)
  tab = open_links([ford, plank])
  edit_first_listed(tab)
  expect warning(tab) == ""
  enter(tab, "Weight of pier B", 6)
  expect warning(tab) == replaces_ford and listed(tab) == "Ford, par 6, Plank, par 2"
  tab.click("Play")
  expect listed(tab) == "Ford, par 5, Plank, par 2"
  tab.click("Edit")
  enter(tab, "Weight of pier D", 6)
  tab.click("Play")
  expect listed(tab) == "Ford, par 4, Plank, par 2"
  tab.reload()
  expect listed(tab) == "Ford, par 4, Plank, par 2"
}

test "another name keeps both, and a change of name alone adds nothing" {
  set_time_limit(120s)
  tab = tune_ford()
  tab.type("Name", "ford")
  expect warning(tab) == ""
  tab.click("Play")
  expect listed(tab) == "Ford, par 6, ford, par 5"
  tab.click("Edit")
  tab.type("Name", "Weir")
  tab.click("Play")
  expect listed(tab) == "Ford, par 6, Weir, par 5"
}

test "a copy continues nothing until it's played, and then continues itself" {
  set_time_limit(120s)
  tab = open_link(ford)
  copy_to_office(tab, "Ford")
  enter(tab, "Weight of pier B", 6)
  expect warning(tab) == ""
  tab.click("Play")
  expect own_bridges(tab) == ["Ford", "par 6", "Ford", "par 5"]
  tab.click("Back to your draft")
  enter(tab, "Weight of pier D", 6)
  expect warning(tab) == replaces_ford
  tab.click("Play")
  expect listed(tab) == "Ford, par 6, Ford, par 4"
}

test "a draft goes on continuing after a reload, and the old version's link lists it again" {
  set_time_limit(120s)
  tab = tune_ford()
  tab.reload()
  expect warning(tab) == replaces_ford
  tab.click("Play")
  expect listed(tab) == "Ford, par 5"
  tab.visit("/?{ford}")
  expect listed(tab) == "Ford, par 5, Ford, par 6"
}

test "a new version that's listed already keeps its own place" {
  set_time_limit(120s)
  tab = open_links([ford, plank, "plan=12-r1-6-r1-8-r1-2&frames=1&stones=4&name=Ford"])
  edit_first_listed(tab)
  enter(tab, "Weight of pier B", 6)
  expect warning(tab) == replaces_ford
  tab.click("Play")
  expect listed(tab) == "Plank, par 2, Ford, par 5"
}

test "a design with no name replaces another with none, also after Undo" {
  set_time_limit(120s)
  tab = open_link("bridge=mill-race")
  tab.click("Bridges")
  tab.click("New design")
  tab.click("Play")
  expect listed(tab) == "Untitled bridge, par 2"
  tab.click("Edit")
  tab.click("Add a bay to tier 1")
  expect warning(tab) == "Play replaces Untitled bridge in your bridges. Rename it to keep both."
  tab.click("Play")
  expect listed(tab) == "Untitled bridge, par 3"
  tab.click("Edit")
  tab.click("Undo")
  tab.click("Play")
  expect listed(tab) == "Untitled bridge, par 2"
}

test "a draft that was replaced, and that Undo brings back, continues nothing" {
  set_time_limit(120s)
  tab = open_link(plank)
  tab.click("Edit")
  enter(tab, "Weight of pier A", 5)
  tab.click("Bridges")
  tab.click("New design")
  tab.click("Undo")
  expect tab.value("Name") == "Plank" and tab.value("Weight of pier A") == "5"
  expect warning(tab) == ""
  tab.click("Play")
  expect listed(tab) == "Plank, par 2, Plank, can't be finished"
}

test "a bridge that has been removed isn't replaced" {
  set_time_limit(120s)
  tab = open_links([ford, plank])
  edit_first_listed(tab)
  enter(tab, "Weight of pier B", 6)
  for target in ["Bridges", "Remove Ford", "Remove", "Close"] { tab.click(target) }
  expect warning(tab) == ""
  tab.click("Play")
  expect listed(tab) == "Plank, par 2, Ford, par 5"
}

test "on a phone, the warning counts a number that's still being typed when Play is tapped" {
  set_time_limit(120s)
  (field, text, played) = each(
    ("Weight of pier B", "25", "plan=9-r2-25_9-p1-9&frames=1&stones=4"),
    ("Stone 1", "12", "plan=9-r2-9_9-p1-9&frames=1&stones=12"),
    ("First column of tier 2", "1", "plan=9-r2-9_c1-9-p1-9&frames=1&stones=4"),
  )
  tab = open_link("plan=9-r2-9_9-p1-9&frames=1&stones=4&name=Ford")
  tab.resize(390, 800)
  tab.tap("Edit")
  tab.type(field, text)
  expect tab.is_visible(replaces_ford) and tab.value(field) == text and tab.is_disabled("Undo")
  tab.tap("Play")
  expect tab.address() == "/?{played}&name=Ford" and own_bridges(tab).size == 2
}

// The window is wide, since on a phone Stet's notice about a fraction lands on Play.
test "whatever is left in a field, Play replaces a bridge exactly when it has said so" {
  set_time_limit(300s)
  (entered, text, played) = each(
    (2, "61", 2),
    (2, "6.5", 2),
    (2, "06", 6),
    (2, "6.0", 2),
    (2, "1e1", 2),
    (2, "+6", 6),
    (6, "2", 2),
    (6, "2.5", 6),
    (6, "61", 6),
    (6, "", 6),
  )
  tab = open_link(ford)
  tab.resize(1280, 800)
  tab.click("Edit")
  enter(tab, "Weight of pier B", entered)
  tab.type("Weight of pier B", text)
  expect warning(tab) == if played == 2 { "" } else { replaces_ford }
  tab.click("Play")
  expect tab.address() == "/?plan=12-r1-{played}-r1-8-r1-2&frames=1&stones=4&name=Ford"
  expect own_bridges(tab).size == 2
}
