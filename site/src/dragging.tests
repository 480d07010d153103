import test_tabs { BrowserTab, css, open_tab }
import ./player { make_moves, move_count, news, open_link }

with test_tabs

fn picture() -> Text { css(".board > svg") }

// Drags the stone from the yard to a point in the picture, and keeps hold of it.
fn drag_stone_to(x: F64, y: F64) -> BrowserTab {
  tab = open_tab("/?bridge=thin-ankles")
  tab.point_at(picture(), 252.0, 83.0)
  tab.pointer_down()
  tab.point_at(picture(), x, y)
  tab
}

fn is_empty_handed(tab: BrowserTab) -> Bool {
  tab.count(css(".carried")) == 0 and tab.count(css(".target[aria-pressed=true]")) == 0
}

test "a dragged stone is previewed, and lands on the pier under the pointer" {
  set_time_limit(120s)
  tab = drag_stone_to(120.0, -50.0)
  expect tab.texts(css(".gauge"))[1] == "B 0/3" and move_count(tab) == "0 moves"
  expect tab.count(css(".carried")) == 1
  tab.pointer_up()
  expect tab.texts(css(".gauge"))[1] == "B 0/3" and move_count(tab) == "1 move"
  expect is_empty_handed(tab)

  tab.drag("spare frame", "arch AB")
  tab.drag("arch AB", "the yard")
  expect tab.count(css(".arch.free")) == 1 and is_empty_handed(tab)
  tab.click("arch BC")
  expect move_count(tab) == "4 moves"
}

test "a stone that's dropped in a bay goes back, with a reason" {
  set_time_limit(120s)
  tab = drag_stone_to(60.0, -50.0)
  tab.pointer_up()
  expect news(tab).starts_with("A stone can only go on a pier")
  expect move_count(tab) == "0 moves" and is_empty_handed(tab)
}

test "a drag comes to nothing if it ends in the sky, or after Escape" {
  set_time_limit(120s)
  tab = drag_stone_to(120.0, -50.0)
  if each(true, false) { tab.press("escape") } else { tab.point_at(picture(), 120.0, -250.0) }
  tab.pointer_up()
  expect move_count(tab) == "0 moves" and is_empty_handed(tab)
}

test "a piece that's gripped as Redo brings the bridge down can't be lifted" {
  set_time_limit(120s)
  tab = open_tab("/?bridge=thin-ankles")
  make_moves(tab, "yard>AB AB>BC")
  tab.click("Undo")
  tab.point_at(picture(), 252.0, 83.0)
  tab.pointer_down()
  tab.press("y")
  tab.point_at(picture(), 120.0, -50.0)
  expect tab.texts(css(".culprit .gauge")) == ["B 6/4"]
  expect is_empty_handed(tab)
}

test "a finger can carry a stone on a phone" {
  set_time_limit(120s)
  tab = open_tab("/?bridge=thin-ankles")
  tab.resize(390, 800)
  tab.finger_down(picture(), 252.0, 83.0)
  tab.finger_move(picture(), 360.0, -50.0)
  tab.finger_up()
  expect tab.texts(css(".gauge"))[3] == "D 0/3" and move_count(tab) == "1 move"
  tab.tap("arch AB")
  expect move_count(tab) == "2 moves"
}

// The stones are stacked on pier A, where the upper one reaches into the foot of pier C.
fn stack_under_a_pier() -> BrowserTab {
  tab = open_link("plan=40-f1-40_12-r1-12&frames=1&stones=4,8")
  tab.resize(390, 800)
  make_moves(tab, "yard>AB AB>CD 4>A 8>A")
  tab
}

fn take_hold(tab: BrowserTab, x: F64, y: F64, is_by_finger: Bool) {
  if is_by_finger { return tab.finger_down(picture(), x, y) }
  tab.point_at(picture(), x, y)
  tab.pointer_down()
}

fn slide(tab: BrowserTab, x: F64, y: F64, is_by_finger: Bool) {
  if is_by_finger { tab.finger_move(picture(), x, y) } else { tab.point_at(picture(), x, y) }
}

fn release(tab: BrowserTab, is_by_finger: Bool) {
  if is_by_finger { tab.finger_up() } else { tab.pointer_up() }
}

test "the upper of two stones stays where it's put back, and can still go to the pier above" {
  set_time_limit(120s)
  is_by_finger = each(true, false)
  tab = stack_under_a_pier()
  for y in [-147.0, -136.5, -126.0] {
    take_hold(tab, 0.0, y, is_by_finger)
    slide(tab, 60.0, y, is_by_finger)
    slide(tab, 0.0, y, is_by_finger)
    release(tab, is_by_finger)
    expect move_count(tab) == "4 moves" and tab.texts(css(".gauge"))[2] == "C 0/6"
  }

  take_hold(tab, 0.0, -136.5, is_by_finger)
  slide(tab, 0.0, -215.0, is_by_finger)
  release(tab, is_by_finger)
  expect move_count(tab) == "5 moves" and tab.texts(css(".gauge"))[2] == "C 0/8"
}

fn figure(tab: BrowserTab, target: Str, name: Str) -> F64 {
  tab.attribute(target, name)?.to_float() else panic("the target has no such figure")
}

test "any piece that's dragged back over its own spot is previewed there, and stays for nothing" {
  set_time_limit(300s)
  (moves, pieces) = each(
    ("yard>AB 4>A", "spare frame,arch AB,stone of 4,stone of 8"),
    ("yard>AB AB>CD 4>B 8>B", "arch CD,stone of 4,stone of 8"),
  )
  tab = open_link("plan=40-f1-40_12-f1-12_6-p1-6&frames=2&stones=4,8")
  tab.resize(1280, 800)
  make_moves(tab, moves)
  (count, tags, said) = (move_count(tab), tab.texts(css(".gauge, .load")), news(tab))
  for piece in pieces.split(',') {
    (left, top) = (figure(tab, piece, "x"), figure(tab, piece, "y"))
    (width, height) = (figure(tab, piece, "width"), figure(tab, piece, "height"))
    for (across, down) in [(0.03, 0.03), (0.5, 0.5), (0.97, 0.97)] {
      take_hold(tab, left + width / 2.0, top + height / 2.0, false)
      tab.point_at(picture(), -100.0, -50.0)
      tab.point_at(picture(), left + width * across, top + height * down)
      expect tab.count(css(".carried")) == 1 and tab.texts(css(".gauge, .load")) == tags
      tab.pointer_up()
      expect move_count(tab) == count and news(tab) == said and is_empty_handed(tab)
    }
  }
}
