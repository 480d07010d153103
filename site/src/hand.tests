import test_tabs { css, open_tab }
import ./player { make_moves, move_count, news }

with test_tabs

test "the first bridge is finished by clicking" {
  tab = open_tab("/")
  for target in ["arch AB", "arch AB", "arch BC", "arch BC", "the yard"] { tab.click(target) }
  expect news(tab) == "The bridge stands!" and move_count(tab) == "3 moves"
  expect tab.count(css(".arch.free")) == 2 and tab.count(css(".spare")) == 1
}

test "putting a piece back where it was costs nothing" {
  tab = open_tab("/?bridge=thin-ankles")
  tab.click("arch AB")
  target = each("arch AB", "stone of 4")
  tab.click(target)
  expect tab.attribute(target, "aria-pressed") == "true"
  tab.click(target)
  expect tab.attribute(target, "aria-pressed") == "false" and move_count(tab) == "1 move"
}

test "a mistake is explained, and isn't counted" {
  tab = open_tab("/?bridge=slow-mortar")
  make_moves(tab, "yard>AB yard>BC")
  tab.click("arch CD")
  expect news(tab) == "Every frame is in use. Take one from an arch whose keystone is in."
  tab.click("arch BC")
  expect news(tab) == "That frame has to stay until its keystone drops."
  make_moves(tab, "6>CD")
  expect news(tab) == "A stone can only go on a pier that's been built, or back to the yard."
  expect move_count(tab) == "2 moves" and tab.count(css(".spare")) == 0
}

test "reaching for a stone in the yard doesn't knock out the frame that's held" {
  tab = open_tab("/?bridge=thin-ankles")
  for target in ["arch AB", "arch AB", "stone of 4"] { tab.click(target) }
  expect tab.attribute("stone of 4", "aria-pressed") == "true" and move_count(tab) == "1 move"
}

test "a frame that's held goes to the yard when the spare one there is pressed" {
  tab = open_tab("/?bridge=on-the-crown")
  make_moves(tab, "yard>AB wait")
  for target in ["arch AB", "spare frame"] { tab.click(target) }
  expect move_count(tab) == "3 moves" and tab.count(css(".spare")) == 2
}
