// The outline of an arch, measured from the middle of the line that it springs from.
import ./plan { Shape }

pub data Point { x: F64, y: F64 }

// Each half of an arch is a piece of a circle, and `center` is that of the right half.
pub type Curve { pub readonly half_width: F64, pub readonly thickness: F64, center: Point }

pub fn Curve.new(shape: Shape, half_width: F64) -> Curve {
  center = match shape {
    :pointed => Point { x: -0.55 * half_width, y: 0.0 }
    :round => Point { x: 0.0, y: 0.0 }
    :flat => Point { x: 0.0, y: half_width }
  }

  Curve { half_width, thickness: min(13.0 + half_width / 20.0, 20.0), center }
}

// `along` runs from -1 at the left pier to 1 at the right, and `outward` from the arch's underside.
pub fn Curve.at(self, along: F64, outward: F64) -> Point {
  reach = @half_width - @center.x
  radius = reach.hypot(@center.y) + outward
  (foot, crown) = ((@center.y / reach).atan(), (-@center.x / radius).acos())
  angle = crown + (foot - crown) * along.abs()
  x = @center.x + radius * angle.cos()
  Point { x: if along < 0.0 { -x } else { x }, y: @center.y - radius * angle.sin() }
}

pub fn Curve.trace(self, from: F64, to: F64, outward: F64, steps: Size = 24) -> List<Point> {
  List.filled_by(steps + 1, i => @at(from + (to - from) * F64(i) / F64(steps), outward))
}

// The wedges of an arch from left to right. Their number is odd, and the middle one is the
// keystone.
pub fn Curve.wedges(self) -> List<List<Point>> {
  side = (3.0 + @half_width / 22.0).to_int_clamped(4, 10)
  step = 2.0 / F64(2 * side + 1)
  List.filled_by(2 * side + 1, i => {
    from = F64(i) * step - 1.0
    proud = if i == side { 3.0 } else { 0.0 }
    @trace(from, from + step, -proud, steps: 2)
      + @trace(from + step, from, @thickness + proud, steps: 2)
  })
}

// A flat arch meets its piers at a slant, so it has a block to sit against at each end.
pub fn Curve.seats(self) -> List<List<Point>> {
  if @center.y == 0.0 { return [] }
  [@seat(-1.0), @seat(1.0)]
}

fn Curve.seat(self, side: F64) -> List<Point> {
  heel = @at(side, @thickness)
  back = side * (@half_width + 20.0)
  [@at(side, 0.0), heel, Point { x: back, y: heel.y }, Point { x: back, y: 0.0 }]
}

// Writes points as SVG takes them.
pub fn outline(points: [Point]) -> Text {
  points.map(point => "{point.x.to_fixed(1)},{point.y.to_fixed(1)}").join(" ")
}
