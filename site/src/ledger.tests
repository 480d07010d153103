import test_tabs { css, open_tab }
import ./player { make_moves }

test "the ledger accounts for every pier, and for all the weight" with test_tabs {
  set_time_limit(120s)
  tab = open_tab("/?bridge=on-the-crown")
  make_moves(tab, "yard>AB yard>BC 6>A AB>yard")
  tab.click("Ledger")
  expect tab.texts(css(".stats dd")) == ["124", "100", "24"]
  expect tab.texts(css("tbody td")).chunks(7).map(cells => cells.join(", ")) == [
    "A, 30, 6, 12, 48, 24, 12 to the left",
    "B, 12, 0, 12, 24, 12, 12 to the right",
    "C, 28, 0, 0, 28, 14, none",
  ]
}
