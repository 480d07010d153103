import test_tabs { BrowserTab, css }
import ./player {
  copy_to_office, enter, expect_fields_clear_of_bar, listed, news, open_link, open_quietly, press,
  tune_ford,
}
import ./samples { ford, tuned_ford }

with test_tabs

const two_tiers = "plan=9-r2-9-r1-9_9-p1-9&frames=1&stones=4,5"

const refused_numbers: List<(Text, Text, Text)> = [
  ("Stone 2", "13", "A stone weighs 1 to 12."),
  ("Weight of pier B", "0", "A pier weighs 1 to 60."),
  ("First column of tier 2", "9", "Each upper bay has to lie within one bay of the tier below."),
  ("Weight of pier E", "-300", "A pier weighs 1 to 60."),
]

// Pointing fails if anything, such as a dialog, lies over the reason.
fn expect_in_sight(tab: BrowserTab, reason: Str) {
  place = css(if tab.count(css("dialog")) > 0 { "dialog .danger" } else { ".news .danger" })
  expect tab.has_text(place, reason)
  tab.point_at(place, 4.0, 8.0)
}

test "a refused edit gives its reason, puts its field back, and isn't a step to undo" {
  set_time_limit(300s)
  (field, text, reason) = each(
    ("Weight of pier A", "61", "A pier weighs 1 to 60."),
    ("Stone 1", "0", "A stone weighs 1 to 12."),
    ("Span of arch EF", "2", "Each upper bay has to lie within one bay of the tier below."),
    ("First column of tier 2", "-1", "Each upper bay has to lie within one bay of the tier below."),
  )
  tab = open_quietly("mill-race")
  copy_to_office(tab, "5. Upstairs")
  (before, tags) = (tab.value(field), tab.texts(css(".gauge")))
  tab.type(field, text)
  tab.press(each("tab", "enter"))
  expect news(tab) == "That can't be done. {reason}" and tab.is_disabled("Undo")
  expect tab.value(field) == before and tab.texts(css(".gauge")) == tags
  enter(tab, "Weight of pier A", 60)
  expect news(tab).starts_with("Finished")
}

test "a thirteenth arch is refused" {
  set_time_limit(120s)
  tab = open_quietly("mill-race")
  copy_to_office(tab, "12. The Great Aqueduct")
  tab.click("Add a bay to tier 1")
  expect news(tab) == "That can't be done. A design has at most 12 arches."
  expect tab.count(css(".arch")) == 12
}

test "a whole number that's too long to read is refused as any other beyond its limit is" {
  set_time_limit(120s)
  (index, sign) = each((0, "-"), (1, ""), (2, ""))
  (field, _, reason) = refused_numbers[index]
  tab = open_link(two_tiers)
  tab.resize(1280, 800)
  tab.click("Edit")
  before = tab.value(field)
  tab.type(field, sign + "9".repeat(20))
  tab.click("Play")
  expect_in_sight(tab, reason)
  expect tab.value(field) == before
}

test "a press of Play that enters a refused number gives the reason, and the next press plays" {
  set_time_limit(120s)
  is_by_finger = each(true, false)
  tab = tune_ford()
  tab.resize(390, 800)
  tab.type("Stone 1", "15")
  press(tab, "Play", is_by_finger)
  expect tab.address() == "/?office" and tab.value("Stone 1") == "4"
  expect news(tab) == "That can't be done. A stone weighs 1 to 12."
  expect listed(tab) == "Ford, par 6"
  press(tab, "Play", is_by_finger)
  expect tab.address() == "/?{tuned_ford}"
  expect listed(tab) == "Ford, par 5"
}

test "Play plays at once if its number is taken, or if the refusal came before the press" {
  set_time_limit(120s)
  (text, key, stone) = each(("5", "", 5), ("15", "enter", 4), ("15", "tab", 4))
  tab = tune_ford()
  tab.resize(390, 800)
  tab.type("Stone 1", text)
  if key != "" { tab.press(key) }
  if key == "tab" { tab.press_in("Play", "enter") } else { tab.tap("Play") }
  expect tab.address() == "/?plan=12-r1-6-r1-8-r1-2&frames=1&stones={stone}&name=Ford"
}

test "a reason that was given before the press isn't repeated, and is gone after Play and Edit" {
  set_time_limit(120s)
  reason = "That can't be done. A pier weighs 1 to 60."
  tab = open_link(ford)
  tab.click("Edit")
  enter(tab, "Weight of pier D", 70)
  expect news(tab) == reason
  tab.click("Rules")
  expect not tab.has_text(css("dialog"), reason)
  tab.click("Close")
  expect news(tab) == reason
  tab.click("Play")
  expect tab.address() == "/?{ford}"
  tab.click("Ledger")
  expect not tab.has_text(css("dialog"), reason)
  tab.click("Close")
  tab.click("Edit")
  expect news(tab) == "Finished and without stones, one pier is beyond its limit: D 6/4."
}

test "a button that enters a refused number does its job, and the reason stays until the next edit" {
  set_time_limit(120s)
  tab = open_link(ford)
  tab.click("Edit")
  tab.type("Weight of pier D", "70")
  tab.click("Add a stone")
  expect tab.value("Stone 2") == "4" and tab.value("Weight of pier D") == "2"
  expect news(tab) == "That can't be done. A pier weighs 1 to 60."
  enter(tab, "Weight of pier B", 6)
  expect news(tab).starts_with("Finished")
}

// Each button in the office, and the draft that it makes of `two_tiers` when it has done its job.
const jobs: List<(Text, Text)> = [
  ("Bridges", two_tiers),
  ("Rules", two_tiers),
  ("Turn sound on", two_tiers),
  ("Copy link", two_tiers),
  ("Remove stone 1", "plan=9-r2-9-r1-9_9-p1-9&frames=1&stones=5"),
  ("Remove stone 2", "plan=9-r2-9-r1-9_9-p1-9&frames=1&stones=4"),
  ("Add a stone", two_tiers),
  ("Remove arch AB", "plan=9-r1-9_9-p1-9&frames=1&stones=4,5"),
  ("Remove arch BC", "plan=9-r2-9_9-p1-9&frames=1&stones=4,5"),
  ("Add a bay to tier 1", "plan=9-r2-9-r1-9-r1-12_9-p1-9&frames=1&stones=4,5"),
  ("Remove tier 1", "plan=9-p1-9&frames=1&stones=4,5"),
  ("Remove arch DE", two_tiers),
  ("Add a bay to tier 2", "plan=9-r2-9-r1-9_9-p1-9-r1-12&frames=1&stones=4,5"),
  ("Remove tier 2", "plan=9-r2-9-r1-9&frames=1&stones=4,5"),
  ("Add a tier", "plan=9-r2-9-r1-9_9-p1-9_12-r1-12&frames=1&stones=4,5"),
  ("Undo", "plan=7-r2-9-r1-9_9-p1-9&frames=1&stones=4,5"),
  ("Redo", "plan=8-r2-9-r1-9_9-p1-9&frames=1&stones=4,5"),
  ("Play", two_tiers),
]

test "whichever button enters a refused number, it does its job and leaves the reason in sight" {
  set_time_limit(600s)
  (width, is_by_finger) = each((390, true), (1280, false))
  tab = open_link("office")
  tab.resize(width, 800)
  for index, (button, draft) in jobs {
    (field, text, reason) = refused_numbers[index % refused_numbers.size]
    tab.store(:local, "draft", "\"{two_tiers}\"")
    tab.reload()
    expect tab.count(css("button")) == jobs.size
    for weight in [7, 9, 8] { enter(tab, "Weight of pier A", weight) }
    tab.click("Undo")
    tab.type(field, text)
    press(tab, button, is_by_finger)
    expect_in_sight(tab, reason)
    if tab.count(css("dialog")) > 0 { tab.click("Close") }
    expect tab.value("Link").ends_with("?{draft}") and tab.stored(:local, "designs") is none
    expect_in_sight(tab, reason)
    enter(tab, "Weight of pier A", 60)
    expect news(tab).starts_with("Finished")
    if button == "Turn sound on" { tab.click("Turn sound off") }
  }
}

test "a button that's refused too adds its reason, and Back to your draft leaves both" {
  set_time_limit(120s)
  tab = open_link(two_tiers)
  tab.click("Edit")
  tab.type("Weight of pier B", "70")
  for target in ["Add a stone", "Bridges", "Back to your draft"] { tab.click(target) }
  expect news(tab) == "That can't be done. A pier weighs 1 to 60. A design has at most 2 stones."
  tab.click("Add a stone")
  expect news(tab) == "That can't be done. A design has at most 2 stones."
}

test "in a window of any size, the reason is in sight and each field is clear of the status bar" {
  set_time_limit(300s)
  (width, height) = each((1280, 641), (360, 640), (740, 360))
  tab = open_link("plan=9-r2-9_c1-9-p1-9&frames=2&stones=12,12")
  copy_to_office(tab, "Untitled bridge")
  tab.resize(width, height)
  expect not tab.overflows_horizontally(css("html, main section"))
  tab.tap("Add a stone")
  reason = tab.bounding_box(css(".news .danger"))
  expect reason.y >= 0.0 and reason.y + reason.height <= F64(height)
  expect_fields_clear_of_bar(tab)
}

// The number is refused as the finger lands, and the button has to be there when it lifts. The
// bar's words take one, two and three lines for these designs.
test "a refusal moves neither the bar nor a button on a phone that's scrolled to the end" {
  set_time_limit(300s)
  plan = each("60-r1-60", "12-r1-2-r1-8-r1-2", "1-f1-1-f3-1-f1-1-f3-1-f1-1")
  tab = open_link("plan={plan}_9-p1-9&frames=1&stones=4,5")
  tab.resize(390, 800)
  tab.tap("Edit")
  for (field, text, reason) in refused_numbers[..3] {
    tab.type(field, text)
    tab.scroll_by(css("footer"), 0.0, 2000.0)
    before = (tab.bounding_box("Add a tier"), tab.bounding_box(css("footer")))
    tab.press("enter")
    expect_in_sight(tab, reason)
    expect (tab.bounding_box("Add a tier"), tab.bounding_box(css("footer"))) == before
  }
}
