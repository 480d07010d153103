// Where each thing goes in the picture. x is 0 at the first column, and y is 0 at the ground and
// negative above it.
import ./curve { Curve, Point }
import ./plan { Part, Plan, Shape }
import ./works { Place, Stone }

const column_width = 120.0
const deck_height = 12.0

// An arch springs from this far beside the middle of its pier.
pub const spring_inset = 20.0

pub data Rect { x: F64, y: F64, width: F64, height: F64 }

pub fn Rect.has(self, point: Point) -> Bool {
  @x <= point.x <= @x + @width and @y <= point.y <= @y + @height
}

// A piece can be taken by its outline, which reaches a little beyond it.
fn Rect.with_outline(self) -> Rect {
  Rect { x: @x - 2.0, y: @y - 2.0, width: @width + 4.0, height: @height + 4.0 }
}

// The place of one part. `x` is its middle, `spring` is the top of its tier's piers, and `top` is
// the floor of the next tier. A pier's `width` is its shaft's, and an arch's is from pier to pier.
pub data Spot { x: F64, width: F64, floor: F64, spring: F64, top: F64, curve: Curve? }

// The area in which a part can be pointed at.
pub fn Spot.reach(self) -> Rect {
  width = if @curve is none { 52.0 } else { @width - 52.0 }
  Rect { x: @x - width / 2.0, y: @top, width, height: @floor - @top }
}

// The wall that an arch carries. It covers the tops of both piers.
pub fn Spot.wall(self, curve: Curve) -> List<Point> {
  (edge, top) = (@width / 2.0 + spring_inset, @top - @spring)
  corners = [(edge, 0.0), (edge, top), (-edge, top), (-edge, 0.0)]
  curve.trace(-1.0, 1.0, 1.0) + corners.map(((x, y)) => Point { x, y })
}

pub data Layout { spots: List<Spot>, yard: Rect, bounds: Rect }

pub fn Layout.new(plan: Plan) -> Layout {
  var spots = List<Spot>()
  for part in plan.parts {
    floor = part.base.map(base => spots[base].top) else 0.0
    spots.push(spot_for(plan, part, floor))
  }

  right = spots.max_by(spot => spot.x)?.x else 0.0
  top = min((spots.last()?.top else 0.0) - 56.0, -280.0)

  // A bridge of one column is narrower than its yard.
  width = max(right + 128.0, 368.0)
  Layout {
    spots,
    yard: Rect { x: right / 2.0 - 170.0, y: 48.0, width: 340.0, height: 66.0 },
    bounds: Rect { x: (right - width) / 2.0, y: top, width, height: 122.0 - top },
  }
}

fn spot_for(plan: Plan, part: Part, floor: F64) -> Spot {
  span = F64(part.span) * column_width
  spring = floor - if part.tier == 0 { 96.0 } else { 86.0 }
  Spot {
    x: F64(part.column) * column_width + span / 2.0,
    width: if part.is_pier() { 6.0 + 7.5 * F64(part.weight).sqrt() } else { span },
    floor,
    spring,
    top: spring - tallest_arch(plan, part.tier) - deck_height,
    curve: part.arch.map(arch => curve_for(arch.shape, part.span)),
  }
}

fn curve_for(shape: Shape, span: u8) -> Curve {
  Curve(shape, F64(span) * column_width / 2.0 - spring_inset)
}

fn tallest_arch(plan: Plan, tier: u8) -> F64 {
  var tallest = 0.0
  for part in plan.parts {
    if part.tier == tier and part.arch is some(arch) {
      curve = curve_for(arch.shape, part.span)
      tallest = max(tallest, -curve.at(0.0, curve.thickness).y)
    }
  }

  tallest.round()
}

pub fn Layout.reach(self, place: Place) -> Rect {
  if place is :at(id) { @spots[id].reach() } else { @yard }
}

pub fn Layout.frame_pile(self, frames: Int) -> Rect {
  Rect { x: @yard.x + 78.0, y: @yard.y + 4.0, width: 4.0 + 60.0 * F64(frames), height: 58.0 }
}

// A stone has its own place in the yard. On a pier, it sits on any later stones that are there too.
pub fn Layout.stone(self, stones: [Stone], index: Size) -> Rect {
  stone = stones[index]
  (width, height) = (28.0 + 1.5 * F64(stone.weight), 27.0)
  foot = if stone.place is :at(pier) {
    beneath = stones[index + 1..].count(other => other.place == stone.place)
    Point { x: @spots[pier].x, y: @spots[pier].spring - height * F64(beneath) }
  } else {
    Point { x: @yard.x + 242.0 + 52.0 * F64(index), y: @yard.y + 48.0 }
  }

  Rect { x: foot.x - width / 2.0, y: foot.y - height, width, height }
}

// A stone lies in front of whatever it reaches into, such as the pier above its own.
pub fn Layout.place_at(self, stones: [Stone], point: Point) -> Place? {
  for index, stone in stones {
    if @stone(stones, index).with_outline().has(point) { return stone.place }
  }

  if @yard.has(point) { return :yard }
  :at(try @spots.find_where(spot => spot.reach().has(point)))
}

// The picture is as large as will fit in its element, and sits in the middle of the bottom edge.
pub fn Layout.from_screen(self, pixel: Point, width: F64, height: F64) -> Point {
  scale = min(width / @bounds.width, height / @bounds.height)
  Point {
    x: @bounds.x + @bounds.width / 2.0 + (pixel.x - width / 2.0) / scale,
    y: @bounds.y + @bounds.height + (pixel.y - height) / scale,
  }
}
