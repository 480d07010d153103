import ./levels { levels }
import ./survey { made_up_design }

test "every arch springs from its piers and meets in the middle" {
  curve = curve_for(each(Shape.pointed, Shape.round, Shape.flat), 2)
  (foot, crown) = (curve.at(-1.0, 0.0), curve.at(0.0, curve.thickness))
  expect (foot.x + 100.0).abs() < 0.01 and foot.y.abs() < 0.01
  expect crown.x.abs() < 0.01 and crown.y < 0.0
}

test "every part is in the picture, and no two are reached in the same place" {
  expect_to_fit(Layout(levels[each(0..12)].start().plan.value))
}

test "any design fits in its picture too" (seed: u32) {
  expect_to_fit(Layout(made_up_design(seed).plan()))
}

fn expect_to_fit(layout: Layout) {
  for x in [layout.yard.x, layout.yard.x + layout.yard.width] {
    expect layout.bounds.has(Point { x, y: layout.yard.y })
  }

  for spot in layout.spots {
    expect layout.bounds.has(Point { x: spot.x + spot.width / 2.0, y: spot.top })
    middle = Point { x: spot.x, y: spot.spring }
    expect layout.spots.count(other => other.reach().has(middle)) == 1
  }
}
