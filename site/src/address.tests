import test_tabs { css, open_tab }
import ./player { choose, make_moves, move_count, open_link }
import ./samples { plank }

with test_tabs

test "a link opens its design, whose moves are kept and can be undone" {
  set_time_limit(120s)
  tab = open_link("plan=16-r2-6-r2-16-r2-10&frames=2&stones=6,10&name=One&bridge=belfry#top")
  expect tab.texts(css("h2")) == ["One"]
  make_moves(tab, "yard>AB 6>B")
  tab.reload()
  expect move_count(tab) == "2 moves" and tab.texts(css(".gauge"))[1] == "B 0/6"
  tab.click("Ledger")
  expect tab.texts(css("dd")) == ["78", "54", "24"]
  tab.click("Close")
  tab.click("Undo")
  expect tab.texts(css(".gauge"))[1] == "B 0/3"
}

test "a bad link says what's wrong, saves nothing, and offers the list of bridges" {
  set_time_limit(120s)
  (query, reason) = each(
    (
      "plan=12-r1-8-r1-12_6-r2-6&frames=1",
      "Each upper bay has to lie within one bay of the tier below.",
    ),
    ("plan=6-r1-6", "It doesn't say how many frames there are."),
    ("frames=1&stones=4", "It has no plan."),
    ("plan=%E0%&frames=1", "A pier's weight has to be a whole number."),
  )
  tab = open_link(query)
  expect tab.texts(css("main [role=alert]")) == [reason] and tab.count(css(".board")) == 0
  tab.click("Choose a bridge")
  expect tab.count(css("[data-bridge]")) == 12 and tab.stored_keys(:local) == ["sound"]
  choose(tab, "mill-race")
  expect tab.texts(css("h2")) == ["1. The Mill Race"] and tab.address() == "/?bridge=mill-race"
}

test "an address that asks for two things opens a plan first, then the office, then a bridge" {
  set_time_limit(120s)
  (query, shown) = each(
    ("office&{plank}", "Plank"),
    ("office&bridge=belfry", "The drawing office"),
    ("office&frames=1", "This link can't be opened It has no plan."),
    ("bridge=thin-ankles&stones=9", "2. Thin Ankles"),
  )
  expect open_link(query).texts(css("h2, main [role=alert]")).join(" ") == shown
}

test "an unknown bridge gives the first, and choosing that again keeps the work" {
  tab = open_tab("/?bridge=atlantis")
  tab.click("arch AB")
  choose(tab, "mill-race")
  expect move_count(tab) == "1 move"
}
