// Helpers that play the page as a person would.
import test_tabs { BrowserTab, becomes_true, css, open_blank_tab }
import ./samples { ford, replaces_ford }
import ./words { place_name }
import ./works { Move, Works }

// With the sound off a test can stay in the simulated browser, which is much quicker.
pub fn open_link(query: Str, browser: Str = "tab") -> BrowserTab {
  tab = open_blank_tab(browser: browser)
  tab.store(:local, "sound", "false")
  tab.visit("/?{query}")
  tab
}

pub fn open_links(queries: [Str]) -> BrowserTab {
  tab = open_link(queries[0])
  for query in queries[1..] { tab.visit("/?{query}") }
  tab
}

pub fn open_quietly(slug: Str) -> BrowserTab { open_link("bridge={slug}") }

fn place_label(name: Str) -> Text {
  if name == "yard" { "the yard" } else if name.size == 1 { "pier {name}" } else { "arch {name}" }
}

// Makes moves that are written as in notation.tests. It uses the keyboard, since the middle of a
// pier or of the yard may be covered by a piece.
pub fn make_moves(tab: BrowserTab, moves: Str) {
  for word in moves.words() {
    (from, some(to)) = word.cut('>') else {
      tab.click("Wait")
      continue
    }

    piece = if from == "yard" {
      "spare frame"
    } else if from.to_int() is none {
      place_label(from)
    } else {
      "stone of {from}"
    }

    tab.press_in(piece, "enter")
    tab.press_in(place_label(to), "enter")
  }
}

pub fn carry_out(tab: BrowserTab, works: Works, move: Move) {
  :carry(piece, to) = move else return tab.press("w")
  label = match piece {
    :frame(:yard) => "spare frame"
    :frame(from) => place_name(works, from)
    :stone(index) => "stone of {works.stones[index].weight}"
  }

  tab.press_in(label, "enter")
  tab.press_in(place_name(works, to), "enter")
}

pub fn news(tab: BrowserTab) -> Text { tab.texts(css(".news")).join("") }

pub fn move_count(tab: BrowserTab) -> Text { tab.texts(css(".count strong")).join("") }

pub fn detail(tab: BrowserTab) -> Text { tab.texts(css(".detail")).join("") }

pub fn warning(tab: BrowserTab) -> Text {
  tab.texts(css("footer.office .warning")).join(" ").trim()
}

pub fn weights(tab: BrowserTab, letters: Str) -> Text {
  letters.words().list().map(letter => tab.value("Weight of pier {letter}")).join(" ")
}

pub fn verdict(tab: BrowserTab) -> Text { tab.texts(css(".count small")).join("") }

// Waits for the verdict to be worked out.
pub fn final_verdict(tab: BrowserTab) -> Text {
  expect becomes_true(60s, () => verdict(tab) != "checking…")
  verdict(tab)
}

fn open_bridges(tab: BrowserTab) {
  if tab.count(css("dialog")) == 0 { tab.click("Bridges") }
}

// Opens Bridges, and reads the player's own once they all have their verdicts.
pub fn own_bridges(tab: BrowserTab) -> List<Text> {
  open_bridges(tab)
  expect becomes_true(60s, () => not tab.has_text(css("dialog"), "checking…"))
  tab.texts(css(".own .tile > :is(strong, small)"))
}

// Reads Your bridges, and goes back to the screen that was showing.
pub fn listed(tab: BrowserTab) -> Text {
  tiles = own_bridges(tab)
  tab.click("Close")
  tiles.join(", ")
}

// The key is the slug of one of the twelve, or a design's key.
pub fn choose(tab: BrowserTab, key: Str) {
  open_bridges(tab)
  tab.click(css("[data-bridge='{key}']"))
}

// Bridges is left open.
pub fn remove(tab: BrowserTab, title: Str) {
  open_bridges(tab)
  tab.click("Remove {title}")
  tab.click("Remove")
}

// Opens the drawing office on a copy of the bridge that has this title in the list.
pub fn copy_to_office(tab: BrowserTab, title: Str) {
  tab.click("Bridges")
  tab.click("Edit a copy of {title}")
}

pub fn enter(tab: BrowserTab, field: Str, number: Int) {
  tab.type(field, "{number}")
  tab.press("enter")
}

pub fn press(tab: BrowserTab, target: Str, is_by_finger: Bool) {
  if is_by_finger { tab.tap(target) } else { tab.click(target) }
}

// Goes through the office's fields by Tab, and expects none to be hidden behind the bar.
pub fn expect_fields_clear_of_bar(tab: BrowserTab) {
  tab.focus("Name")
  while not tab.is_focused("Add a tier") {
    tab.press("tab")
    field = tab.bounding_box(css("main :focus"))
    expect 0.0 <= field.y + field.height / 2.0 <= tab.bounding_box(css("footer")).y
  }
}

// Ford is listed at par 6, and the draft continues it at par 5.
pub fn tune_ford() -> BrowserTab {
  tab = open_link(ford)
  tab.click("Edit")
  enter(tab, "Weight of pier B", 6)
  expect warning(tab) == replaces_ford
  tab
}
