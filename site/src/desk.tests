import test_tabs { BrowserTab, css }
import ./player { copy_to_office, enter, open_link, own_bridges }

with test_tabs

const ford = "plan=12-r1-2-r1-8-r1-2&frames=1&stones=4&name=Ford"
const plank = "plan=6-r1-6&frames=1&name=Plank"
const replaces_ford = "Play replaces Ford in your bridges. Rename it to keep both."

fn warning(tab: BrowserTab) -> Text { tab.texts(css("footer.office .warning")).join("") }

// Reads Your bridges, and goes back to the screen that was showing.
fn listed(tab: BrowserTab) -> Text {
  tiles = own_bridges(tab)
  tab.click("Close")
  tiles.join(", ")
}

fn open_links(queries: [Str]) -> BrowserTab {
  tab = open_link(queries[0])
  for query in queries[1..] { tab.visit("/?{query}") }
  tab
}

fn edit_first_listed(tab: BrowserTab) {
  tab.click("Bridges")
  tab.click(css(".own li:first-child .tile"))
  tab.click("Edit")
}

// Ford is listed at par 6, and the draft continues it at par 5.
fn tune_ford() -> BrowserTab {
  tab = open_link(ford)
  tab.click("Edit")
  enter(tab, "Weight of pier B", 6)
  expect warning(tab) == replaces_ford
  tab
}

test "each new version takes the old one's place, and the office says so first" {
  set_time_limit(120s)
  tab = open_links([ford, plank])
  edit_first_listed(tab)
  expect warning(tab) == ""
  enter(tab, "Weight of pier B", 6)
  expect warning(tab) == replaces_ford and listed(tab) == "Ford, par 6, Plank, par 2"
  tab.click("Play")
  expect listed(tab) == "Ford, par 5, Plank, par 2"
  tab.click("Edit")
  enter(tab, "Weight of pier D", 6)
  tab.click("Play")
  expect listed(tab) == "Ford, par 4, Plank, par 2"
  tab.reload()
  expect listed(tab) == "Ford, par 4, Plank, par 2"
}

test "another name keeps both, and a change of name alone adds nothing" {
  set_time_limit(120s)
  tab = tune_ford()
  tab.type("Name", "ford")
  expect warning(tab) == ""
  tab.click("Play")
  expect listed(tab) == "Ford, par 6, ford, par 5"
  tab.click("Edit")
  tab.type("Name", "Weir")
  tab.click("Play")
  expect listed(tab) == "Ford, par 6, Weir, par 5"
}

test "a copy continues nothing until it's played, and then continues itself" {
  set_time_limit(120s)
  tab = open_link(ford)
  copy_to_office(tab, "Ford")
  enter(tab, "Weight of pier B", 6)
  expect warning(tab) == ""
  tab.click("Play")
  expect own_bridges(tab) == ["Ford", "par 6", "Ford", "par 5"]
  tab.click("Back to your draft")
  enter(tab, "Weight of pier D", 6)
  expect warning(tab) == replaces_ford
  tab.click("Play")
  expect listed(tab) == "Ford, par 6, Ford, par 4"
}

test "a draft goes on continuing after a reload, and the old version's link lists it again" {
  set_time_limit(120s)
  tab = tune_ford()
  tab.reload()
  expect warning(tab) == replaces_ford
  tab.click("Play")
  expect listed(tab) == "Ford, par 5"
  tab.visit("/?{ford}")
  expect listed(tab) == "Ford, par 5, Ford, par 6"
}

test "a new version that's listed already keeps its own place" {
  set_time_limit(120s)
  tab = open_links([ford, plank, "plan=12-r1-6-r1-8-r1-2&frames=1&stones=4&name=Ford"])
  edit_first_listed(tab)
  enter(tab, "Weight of pier B", 6)
  expect warning(tab) == replaces_ford
  tab.click("Play")
  expect listed(tab) == "Plank, par 2, Ford, par 5"
}

test "a design with no name replaces another with none, also after Undo" {
  set_time_limit(120s)
  tab = open_link("bridge=mill-race")
  tab.click("Bridges")
  tab.click("New design")
  tab.click("Play")
  expect listed(tab) == "Untitled bridge, par 2"
  tab.click("Edit")
  tab.click("Add a bay to tier 1")
  expect warning(tab) == "Play replaces Untitled bridge in your bridges. Rename it to keep both."
  tab.click("Play")
  expect listed(tab) == "Untitled bridge, par 3"
  tab.click("Edit")
  tab.click("Undo")
  tab.click("Play")
  expect listed(tab) == "Untitled bridge, par 2"
}

test "a draft that was replaced, and that Undo brings back, continues nothing" {
  set_time_limit(120s)
  tab = open_link(plank)
  tab.click("Edit")
  enter(tab, "Weight of pier A", 5)
  tab.click("Bridges")
  tab.click("New design")
  tab.click("Undo")
  expect tab.value("Name") == "Plank" and tab.value("Weight of pier A") == "5"
  expect warning(tab) == ""
  tab.click("Play")
  expect listed(tab) == "Plank, par 2, Plank, can't be finished"
}

test "a bridge that has been removed isn't replaced" {
  set_time_limit(120s)
  tab = open_links([ford, plank])
  edit_first_listed(tab)
  enter(tab, "Weight of pier B", 6)
  for target in ["Bridges", "Remove Ford", "Remove", "Close"] { tab.click(target) }
  expect warning(tab) == ""
  tab.click("Play")
  expect listed(tab) == "Plank, par 2, Ford, par 5"
}
