import test_tabs { css, open_tab }
import ./notation { bridge, play }
import ./player { make_moves, move_count, news, open_quietly }

with test_tabs

test "the first bridge is finished by clicking" {
  tab = open_tab("/")
  for target in ["arch AB", "arch AB", "arch BC", "arch BC", "the yard"] { tab.click(target) }
  expect news(tab) == "The bridge stands!" and move_count(tab) == "3 moves"
  expect tab.count(css(".arch.free")) == 2 and tab.count(css(".spare")) == 1
}

test "putting a piece back where it was costs nothing" {
  tab = open_tab("/?bridge=thin-ankles")
  tab.click("arch AB")
  target = each("arch AB", "stone of 4")
  tab.click(target)
  expect tab.attribute(target, "aria-pressed") == "true"
  tab.click(target)
  expect tab.attribute(target, "aria-pressed") == "false" and move_count(tab) == "1 move"
}

test "a mistake is explained, and isn't counted" {
  tab = open_tab("/?bridge=slow-mortar")
  make_moves(tab, "yard>AB yard>BC")
  tab.click("arch CD")
  expect news(tab) == "Every frame is in use. Take one from an arch whose keystone is in."
  tab.click("arch BC")
  expect news(tab) == "That frame has to stay until its keystone drops."
  make_moves(tab, "6>CD")
  expect news(tab) == "A stone can only go on a pier that's been built, or back to the yard."
  expect move_count(tab) == "2 moves" and tab.count(css(".spare")) == 0
}

test "reaching for a stone in the yard doesn't knock out the frame that's held" {
  tab = open_tab("/?bridge=thin-ankles")
  for target in ["arch AB", "arch AB", "stone of 4"] { tab.click(target) }
  expect tab.attribute("stone of 4", "aria-pressed") == "true" and move_count(tab) == "1 move"
}

test "a frame that's held goes to the yard when the spare one there is pressed" {
  tab = open_tab("/?bridge=on-the-crown")
  make_moves(tab, "yard>AB wait")
  for target in ["arch AB", "spare frame"] { tab.click(target) }
  expect move_count(tab) == "3 moves" and tab.count(css(".spare")) == 2
}

test "pressing a piece like the one that's held sends that to join it, whenever the rules allow" {
  set_time_limit(120s)
  moves = each("yard>AB", "yard>AB 2>A", "yard>AB 2>A 8>B", "yard>AB yard>CD 2>A 8>A")
  works = play(bridge("toll-house"), moves)
  frames: List<(Text, Piece)> = [
    ("spare frame", :frame(:yard)), ("arch AB", :frame(:at(4))), ("arch CD", :frame(:at(6))),
  ]
  stones: List<(Text, Piece)> = [("stone of 2", :stone(0)), ("stone of 8", :stone(1))]
  alike = each(frames, stones).filter(((_, piece)) => works.refusal_to_lift(piece) is none)
  (first, piece) = alike[each(0..alike.size)]
  (second, other) = alike[each(0..alike.size)]
  can_join = works.refusal(:carry(piece, works.place_of(other))) is none

  tab = open_quietly("toll-house")
  make_moves(tab, moves)
  before = move_count(tab)
  tab.press_in(first, "enter")
  tab.focus(second)
  foreseen = tab.texts(css(".gauge"))
  tab.press("enter")
  expect (move_count(tab) != before) == can_join
  if can_join { expect tab.texts(css(".gauge")) == foreseen }
}

test "holding Space down on the last move doesn't skip the stars" {
  tab = open_tab("/")
  make_moves(tab, "yard>AB AB>BC")
  tab.press_in("arch BC", "space")
  tab.focus("the yard")
  tab.key_down("space")
  tab.key_repeat("space")
  tab.key_up("space")
  expect news(tab) == "The bridge stands!"
}

test "a key that's held down presses once, wherever the focus goes" {
  set_time_limit(120s)
  key = each("enter", "space")
  (targets, moves, ending) = each(
    ("arch AB,arch AB,arch BC", "2 moves", "Pier B gave way first."),
    (
      "arch AB,stone of 4,pier B,arch AB,arch BC,arch BC,arch CD,stone of 4,pier D,arch CD,the yard",
      "6 moves",
      "The bridge stands!",
    ),
  )
  tab = open_quietly("thin-ankles")
  for target in targets.split(',') {
    tab.focus(target)
    tab.key_down(key)
    tab.key_repeat(key)
    tab.key_up(key)
  }

  expect move_count(tab) == moves and news(tab).starts_with(ending)
  if ending == "The bridge stands!" {
    tab.press(key)
    expect tab.texts(css("h2")) == ["3. Three Shapes"]
  }
}
