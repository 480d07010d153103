// One block of stone, which is laid in its turn and tumbles to the ground in a collapse.
import ./collapse { Fall }
import ./curve { Point, outline }

// `ground` is how far the ground is below the origin of a part's blocks.
pub data Tumble { fall: Fall, ground: F64 }

// How many seconds after the move a wave of a collapse begins.
pub fn fall_delay(wave: Int) -> F64 { 0.6 + 0.55 * F64(wave) }

// Blocks with a lower `order` are laid sooner.
pub view Block(points: [Point], order: Int, tumble: Tumble?) {
  live landing = tumble.map(it => landing_for(points, it))

  <polygon
    class="block"
    class.fallen={tumble is not none}
    points={outline(points)}
    style.--order={order}
    style.translate="{@landing?.dx else 0.0}px {@landing?.dy else 0.0}px"
    style.rotate="{@landing?.degrees else 0.0}deg"
  />
}

data Landing { dx: F64, dy: F64, degrees: F64 }

// The higher a block starts, the further it's thrown.
fn landing_for(points: [Point], tumble: Tumble) -> Landing {
  x = points.sum(point => point.x) / F64(points.size)
  height = tumble.ground - points.sum(point => point.y) / F64(points.size)
  way = if tumble.fall.is_leftward { -1.0 } else { 1.0 }
  Landing {
    dx: way * height.sqrt() * (0.5 + 3.5 * scatter(x + height)),
    dy: max(height - 5.0 - 16.0 * scatter(3.0 * x - height), 0.0),
    degrees: way * min(height, 100.0) * (1.2 + scatter(x - 7.0 * height)),
  }
}

// A number from 0 to 1 that looks random, but is the same each time that a block is drawn.
fn scatter(seed: F64) -> F64 {
  noise = (seed * 12.9898).sin() * 43758.5453
  noise - noise.floor()
}
