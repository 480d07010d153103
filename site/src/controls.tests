import test_tabs { BrowserTab, css, wait }
import ./player {
  choose, copy_to_office, enter, expect_fields_clear_of_bar, final_verdict, make_moves, move_count,
  news, open_link, open_quietly, press, verdict,
}
import ./samples { plank_key }

with test_tabs

fn weights(tab: BrowserTab, letters: Str) -> Text {
  letters.words().list().map(letter => tab.value("Weight of pier {letter}")).join(" ")
}

test "a pier that's made too light is marked, and a stone saves the design" {
  set_time_limit(120s)
  tab = open_link(plank_key)
  copy_to_office(tab, "Untitled bridge")
  expect final_verdict(tab) == "par 2" and tab.count(css(".overpowered")) == 0
  enter(tab, "Weight of pier A", 5)
  expect tab.texts(css(".strain-over")) == ["A 6/5"] and tab.count(css(".overpowered")) == 1
  expect final_verdict(tab) == "can't be finished"
  tab.click("Add a stone")
  enter(tab, "Stone 1", 1)
  expect final_verdict(tab) == "par 3" and tab.texts(css(".strain-over")) == ["A 6/5"]
  tab.click("Play")
  expect tab.address() == "/?plan=5-r1-6&frames=1&stones=1"
}

test "a copy of Thin Ankles is edited, undone and reloaded, and the bridge itself is left alone" {
  set_time_limit(120s)
  tab = open_quietly("thin-ankles")
  make_moves(tab, "yard>AB 4>B")
  copy_to_office(tab, "2. Thin Ankles")
  expect final_verdict(tab) == "par 6" and tab.is_disabled("Undo")
  enter(tab, "Weight of pier B", 6)
  expect final_verdict(tab) == "par 5"
  enter(tab, "Weight of pier D", 6)
  expect final_verdict(tab) == "par 4"
  tab.click("Undo")
  expect final_verdict(tab) == "par 5" and weights(tab, "B D") == "6 2"
  tab.reload()
  expect final_verdict(tab) == "par 5" and weights(tab, "B D") == "6 2"
  choose(tab, "thin-ankles")
  expect move_count(tab) == "2 moves" and verdict(tab) == "par 6"
}

test "every kind of field and button changes its own part, by pointer or by keyboard" {
  set_time_limit(120s)
  tab = open_link("office")
  is_by_key = each(true, false)
  for (target, text) in [
    ("Add a bay to tier 1", ""), ("Add a bay to tier 1", ""), ("Weight of pier C", "33"),
    ("Remove arch AB", ""), ("Span of arch BC", "3"), ("Shape of arch BC", "flat"),
    ("Add a tier", ""), ("First column of tier 2", "2"), ("Add a bay to tier 2", ""),
    ("Shape of arch EF", "pointed"), ("Weight of pier D", "7"), ("Add a tier", ""),
    ("Remove tier 3", ""), ("Frames", "2"), ("Add a stone", ""), ("Add a stone", ""),
    ("Stone 2", "9"), ("Remove stone 1", ""), ("Name", "z y"), ("Play", ""),
  ] {
    if text != "" {
      tab.type(target, text)
    } else if is_by_key {
      tab.press_in(target, "enter")
    } else {
      tab.click(target)
    }
  }

  expect tab.address() == "/?plan=12-r1-33-f3-12_c2-7-r1-12-p1-12&frames=2&stones=9&name=z%20y"
}

test "a refused edit gives its reason, puts its field back, and isn't a step to undo" {
  set_time_limit(300s)
  (field, text, reason) = each(
    ("Weight of pier A", "61", "A pier weighs 1 to 60."),
    ("Stone 1", "0", "A stone weighs 1 to 12."),
    ("Span of arch EF", "2", "Each upper bay has to lie within one bay of the tier below."),
    ("First column of tier 2", "-1", "Each upper bay has to lie within one bay of the tier below."),
  )
  tab = open_quietly("mill-race")
  copy_to_office(tab, "5. Upstairs")
  (before, tags) = (tab.value(field), tab.texts(css(".gauge")))
  tab.type(field, text)
  tab.press(each("tab", "enter"))
  expect news(tab) == "That can't be done. {reason}" and tab.is_disabled("Undo")
  expect tab.value(field) == before and tab.texts(css(".gauge")) == tags
  enter(tab, "Weight of pier A", 60)
  expect news(tab).starts_with("Finished")
}

test "a thirteenth arch is refused" {
  set_time_limit(120s)
  tab = open_quietly("mill-race")
  copy_to_office(tab, "12. The Great Aqueduct")
  tab.click("Add a bay to tier 1")
  expect news(tab) == "That can't be done. A design has at most 12 arches."
  expect tab.count(css(".arch")) == 12
}

test "a name stops at 40 characters, and is undone in one step" {
  set_time_limit(120s)
  tab = open_link("office")
  enter(tab, "Weight of pier A", 20)
  tab.type("Name", "x".repeat(41))
  expect tab.value("Name") == "x".repeat(40)
  expect news(tab) == "That can't be done. A name has at most 40 characters."
  tab.press_in("Play", "z")
  expect tab.value("Name") == "" and weights(tab, "A") == "20"
  tab.press("y")
  expect tab.value("Name") == "x".repeat(40)
}

test "Undo brings back the draft that a copy replaced" {
  set_time_limit(120s)
  tab = open_link("office")
  enter(tab, "Weight of pier A", 20)
  copy_to_office(tab, "2. Thin Ankles")
  tab.click("Undo")
  expect weights(tab, "A B") == "20 12"
}

test "two tabs share the draft, and Undo in one can't erase the other's edit" {
  set_time_limit(120s)
  (here, there) = (open_link("office"), open_link("office"))
  enter(here, "Weight of pier A", 20)
  enter(there, "Weight of pier B", 5)
  expect weights(here, "A B") == "20 5" and here.is_disabled("Undo")
  expect final_verdict(here) == "can't be finished"
}

test "drawing goes on when nothing can be saved, and says so" {
  tab = open_link("office")
  tab.set_storage_full(true)
  enter(tab, "Weight of pier A", 20)
  enter(tab, "Weight of pier B", 30)
  expect weights(tab, "A B") == "20 30" and tab.has_text(css("body"), "couldn't be saved")
}

test "an edit takes the old verdict away at once, and one that's overtaken is never shown" {
  set_time_limit(300s)
  tab = open_quietly("mill-race")
  copy_to_office(tab, "12. The Great Aqueduct")
  expect final_verdict(tab) == "par 20"
  enter(tab, "Weight of pier A", 60)
  expect verdict(tab) == "checking…"
  tab.click("Bridges")
  tab.click("New design")
  wait(60s)
  expect verdict(tab) == "par 2"
}

test "in a window of any size, the reason is in sight and each field is clear of the status bar" {
  set_time_limit(300s)
  (width, height) = each((1280, 641), (360, 640), (740, 360))
  tab = open_link("plan=9-r2-9_c1-9-p1-9&frames=2&stones=12,12")
  copy_to_office(tab, "Untitled bridge")
  tab.resize(width, height)
  expect not tab.overflows_horizontally(css("html, main section"))
  tab.tap("Add a stone")
  reason = tab.bounding_box(css(".news .danger"))
  expect reason.y >= 0.0 and reason.y + reason.height <= F64(height)
  expect_fields_clear_of_bar(tab)
}

test "the game's keys still pick a shape by its first letter" {
  set_time_limit(120s)
  tab = open_link("plan=12-f1-12&frames=1")
  tab.click("Edit")
  tab.resize(390, 800)
  tab.press_in("Shape of arch AB", "r")
  expect tab.texts(css(".thrust")) == ["6", "6"]
}

test "a weight that's still being typed counts when Play is tapped" {
  set_time_limit(120s)
  tab = open_link("office")
  tab.resize(390, 800)
  tab.type("Weight of pier B", "25")
  tab.tap("Play")
  expect tab.address() == "/?plan=12-r1-25&frames=1"
}

test "pressing things at random in the office breaks nothing" {
  set_time_limit(300s)
  open_link("office").run_random_steps(60)
}

const two_tiers = "plan=9-r2-9-r1-9_9-p1-9&frames=1&stones=4,5"

// Each button in the office, and the draft that it makes of `two_tiers` when it has done its job.
const jobs: List<(Text, Text)> = [
  ("Bridges", two_tiers),
  ("Rules", two_tiers),
  ("Turn sound on", two_tiers),
  ("Copy link", two_tiers),
  ("Remove stone 1", "plan=9-r2-9-r1-9_9-p1-9&frames=1&stones=5"),
  ("Remove stone 2", "plan=9-r2-9-r1-9_9-p1-9&frames=1&stones=4"),
  ("Add a stone", two_tiers),
  ("Remove arch AB", "plan=9-r1-9_9-p1-9&frames=1&stones=4,5"),
  ("Remove arch BC", "plan=9-r2-9_9-p1-9&frames=1&stones=4,5"),
  ("Add a bay to tier 1", "plan=9-r2-9-r1-9-r1-12_9-p1-9&frames=1&stones=4,5"),
  ("Remove tier 1", "plan=9-p1-9&frames=1&stones=4,5"),
  ("Remove arch DE", two_tiers),
  ("Add a bay to tier 2", "plan=9-r2-9-r1-9_9-p1-9-r1-12&frames=1&stones=4,5"),
  ("Remove tier 2", "plan=9-r2-9-r1-9&frames=1&stones=4,5"),
  ("Add a tier", "plan=9-r2-9-r1-9_9-p1-9_12-r1-12&frames=1&stones=4,5"),
  ("Undo", "plan=7-r2-9-r1-9_9-p1-9&frames=1&stones=4,5"),
  ("Redo", "plan=8-r2-9-r1-9_9-p1-9&frames=1&stones=4,5"),
  ("Play", two_tiers),
]

const refused_numbers: List<(Text, Text, Text)> = [
  ("Stone 2", "13", "A stone weighs 1 to 12."),
  ("Weight of pier B", "0", "A pier weighs 1 to 60."),
  ("First column of tier 2", "9", "Each upper bay has to lie within one bay of the tier below."),
  ("Weight of pier E", "-300", "A pier weighs 1 to 60."),
]

// Pointing fails if anything, such as a dialog, lies over the reason.
fn expect_in_sight(tab: BrowserTab, reason: Str) {
  shown = css(if tab.count(css("dialog")) > 0 { "dialog .danger" } else { ".news .danger" })
  expect tab.has_text(shown, reason)
  tab.point_at(shown, 4.0, 8.0)
}

test "whichever button enters a refused number, it does its job and leaves the reason in sight" {
  set_time_limit(600s)
  (width, is_by_finger) = each((390, true), (1280, false))
  tab = open_link("office")
  tab.resize(width, 800)
  for index, (button, draft) in jobs {
    (field, text, reason) = refused_numbers[index % refused_numbers.size]
    tab.store(:local, "draft", "\"{two_tiers}\"")
    tab.reload()
    expect tab.count(css("button")) == jobs.size
    for weight in [7, 9, 8] { enter(tab, "Weight of pier A", weight) }
    tab.click("Undo")
    tab.type(field, text)
    press(tab, button, is_by_finger)
    expect_in_sight(tab, reason)
    if tab.count(css("dialog")) > 0 { tab.click("Close") }
    expect tab.value("Link").ends_with("?{draft}") and tab.stored(:local, "designs") is none
    expect_in_sight(tab, reason)
    enter(tab, "Weight of pier A", 60)
    expect news(tab).starts_with("Finished")
    if button == "Turn sound on" { tab.click("Turn sound off") }
  }
}

test "a button that's refused too adds its reason, and Back to your draft leaves both" {
  set_time_limit(120s)
  tab = open_link(two_tiers)
  tab.click("Edit")
  tab.type("Weight of pier B", "70")
  for target in ["Add a stone", "Bridges", "Back to your draft"] { tab.click(target) }
  expect news(tab) == "That can't be done. A pier weighs 1 to 60. A design has at most 2 stones."
  tab.click("Add a stone")
  expect news(tab) == "That can't be done. A design has at most 2 stones."
}

test "a whole number that's too long to read is refused as any other beyond its limit is" {
  set_time_limit(120s)
  (index, sign) = each((0, "-"), (1, ""), (2, ""))
  (field, _, reason) = refused_numbers[index]
  tab = open_link(two_tiers)
  tab.resize(1280, 800)
  tab.click("Edit")
  before = tab.value(field)
  tab.type(field, sign + "9".repeat(20))
  tab.click("Play")
  expect_in_sight(tab, reason)
  expect tab.value(field) == before
}

// The number is refused as the finger lands, and the button has to be there when it lifts. The
// bar's words take one, two and three lines for these designs.
test "a refusal moves neither the bar nor a button on a phone that's scrolled to the end" {
  set_time_limit(300s)
  plan = each("60-r1-60", "12-r1-2-r1-8-r1-2", "1-f1-1-f3-1-f1-1-f3-1-f1-1")
  tab = open_link("plan={plan}_9-p1-9&frames=1&stones=4,5")
  tab.resize(390, 800)
  tab.tap("Edit")
  for (field, text, reason) in refused_numbers[..3] {
    tab.type(field, text)
    tab.scroll_by(css("footer"), 0.0, 2000.0)
    before = (tab.bounding_box("Add a tier"), tab.bounding_box(css("footer")))
    tab.press("enter")
    expect_in_sight(tab, reason)
    expect (tab.bounding_box("Add a tier"), tab.bounding_box(css("footer"))) == before
  }
}
