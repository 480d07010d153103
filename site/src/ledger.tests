import test_tabs { css, open_tab }
import ./player { make_moves }

test "the ledger accounts for every pier, and for all the weight" with test_tabs {
  set_time_limit(120s)
  tab = open_tab("/?bridge=on-the-crown")
  make_moves(tab, "yard>AB yard>BC 6>A AB>yard")
  tab.click("Ledger")
  expect tab.texts(css(".stats dd")) == ["124", "100", "24"]
  expect tab.texts(css("tbody td")).chunks(7).map(cells => cells.join(", ")) == [
    "A, 30, 6, 12, 48, 24, 12 to the left",
    "B, 12, 0, 12, 24, 12, 12 to the right",
    "C, 28, 0, 0, 28, 14, none",
  ]
}

// Pier G and the frame under GH stand on arch BC, which then carries 40, and pier H stands on C.
test "an upper frame's weight reaches the ground by the piers below it" with test_tabs {
  set_time_limit(120s)
  tab = open_tab("/?bridge=on-the-crown")
  make_moves(tab, "yard>AB yard>BC AB>yard BC>GH 6>H")
  tab.click("Ledger")
  expect tab.texts(css(".stats dd")) == ["146", "146", "0"]
  expect tab.texts(css("tbody td")).chunks(7).map(cells => cells.join(", ")) == [
    "A, 30, 0, 12, 42, 21, 12 to the left",
    "B, 12, 0, 32, 44, 22, 8 to the left",
    "C, 28, 0, 32, 60, 30, 20 to the right",
    "G, 4, 0, 0, 4, 2, none",
    "H, 6, 6, 0, 12, 6, none",
  ]
}
