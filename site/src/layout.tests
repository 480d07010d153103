import ./levels { levels }
import ./survey { made_up_design }

test "every arch springs from its piers and meets in the middle" {
  curve = curve_for(each(Shape.pointed, Shape.round, Shape.flat), 2)
  (foot, crown) = (curve.at(-1.0, 0.0), curve.at(0.0, curve.thickness))
  expect (foot.x + 100.0).abs() < 0.01 and foot.y.abs() < 0.01
  expect crown.x.abs() < 0.01 and crown.y < 0.0
}

test "every part is in the picture, and no two are reached in the same place" {
  expect_to_fit(Layout(levels[each(0..12)].start().plan.value))
}

test "any design fits in its picture too" (seed: u32) {
  expect_to_fit(Layout(made_up_design(seed).plan()))
}

fn expect_to_fit(layout: Layout) {
  for x in [layout.yard.x, layout.yard.x + layout.yard.width] {
    expect layout.bounds.has(Point { x, y: layout.yard.y })
  }

  for spot in layout.spots {
    expect layout.bounds.has(Point { x: spot.x + spot.width / 2.0, y: spot.top })
    middle = Point { x: spot.x, y: spot.spring }
    expect layout.spots.count(other => other.reach().has(middle)) == 1
  }
}

test "every point of a piece leads to where it lies, in any design and however it's stacked" (
  seed: u32,
  weights: (u8, u8),
) {
  design = made_up_design(seed)
  (plan, layout) = (design.plan(), Layout(design.plan()))
  var places: List<Place> = [:yard]
  for id, part in plan.parts {
    if part.is_pier() { places.push(:at(id)) }
  }

  for place in places {
    for other in [place, Place.yard] {
      stones = [
        Stone { weight: 1 + weights.0 % 12, place },
        Stone { weight: 1 + weights.1 % 12, place: other },
      ]
      for index, stone in stones {
        for point in points_of(layout.stone(stones, index)) {
          expect layout.place_at(stones, point) == stone.place
        }
      }

      for point in points_of(layout.frame_pile(2)) {
        expect layout.place_at(stones, point) == :yard
      }
    }
  }
}

// The corners, the middle of each side, and the middle.
fn points_of(area: Rect) -> List<Point> {
  List.filled_by(9, i => Point {
    x: area.x + area.width * F64(i % 3) / 2.0,
    y: area.y + area.height * F64(i / 3) / 2.0,
  })
}
