// Carrying a piece in one gesture. A press that hardly moves is left to be a click.
import ./curve { Point }
import ./hand
import ./session
import ./works { Piece, Place }

const least_pixels = 8.0

// `point` is where in the picture the piece has been dragged to, once it has moved far enough.
data Grip { piece: Piece, pointer: Int, client_x: F64, client_y: F64, point: Point? = none }

var grip: Grip? = none

// The browser ends a drag with a click, which mustn't lift the piece again.
var owes_a_click = false

pub live has_grip = @grip is not none

// A key can put the piece back in the middle of a drag, and then nothing is being carried.
pub live point: Point? = if @grip is some(grip) and hand.held == grip.piece {
  grip.point
} else {
  none
}

// A new press ends any drag, so one whose release was never heard can't get stuck.
pub fn begin(piece: Piece?, event: PointerEvent) {
  @owes_a_click = false
  cancel()
  if event.button != 0 { return }
  @grip = piece.map(it => Grip {
    piece: it,
    pointer: event.id,
    client_x: event.client_x,
    client_y: event.client_y,
  })
}

// The event is the whole picture's.
pub fn follow(event: PointerEvent) {
  current = copy @grip else return
  if current.pointer != event.id { return }
  if current.point is none {
    distance = (event.client_x - current.client_x).hypot(event.client_y - current.client_y)
    if distance < least_pixels { return }
    hand.lift(current.piece)
  }

  reached = session.layout.from_screen(Point { x: event.x, y: event.y }, event.width, event.height)
  @grip = Grip { ..current, point: reached }
  hand.point_at(place_at(reached))
}

pub fn drop(event: PointerEvent) {
  if @grip?.pointer != event.id { return }
  if @point is some(reached) { hand.drop_on(place_at(reached)) }
  @owes_a_click = @grip?.point is not none
  @grip = none
}

fn place_at(reached: Point) -> Place? { session.layout.place_at(session.works.stones, reached) }

pub fn cancel() {
  if @point is not none { hand.let_go() }
  @grip = none
}

pub fn swallow_click() -> Bool { replace(edit @owes_a_click, false) }
