// What the player is holding and pointing at. A move takes two presses, to lift and to put down.
import ./bridge { Bridge }
import ./session
import ./works { Move, Piece, Place, Refusal }

pub var held: Piece? = none
pub var aim: Place? = none

// Why the last press did nothing.
pub var refusal: Refusal? = none

pub fn point_at(place: Place?) { @aim = place }

pub fn leave(place: Place) {
  if @aim == place { @aim = none }
}

pub fn let_go() {
  @held = none
  @refusal = none
}

// The piece may not be there any more, or the game may be over.
task let_go_after_outside_change {
  restart on session.outside_changes

  let_go()
}

// What was held or pointed at means nothing on another bridge.
pub fn go_to(bridge: Bridge) {
  let_go()
  @aim = none
  session.open(bridge)
}

pub fn can_put(place: Place) -> Bool {
  @held is some(piece) and session.works.refusal(:carry(piece, place)) is none
}

// A press on a piece while another of its kind is held sends that one to join it.
pub fn press_piece(piece: Piece) {
  if not session.is_building { return }
  place = session.works.place_of(piece)
  if @held == piece {
    let_go()
  } else if (piece is :stone(_)) == (@held is some(:stone(_))) and can_put(place) {
    press_place(place)
  } else {
    lift(piece)
  }
}

pub fn press_place(place: Place) {
  if not session.is_building { return }
  if @held is some(piece) {
    put_down(piece, place)
  } else if piece_at(place) is some(piece) {
    lift(piece)
  } else if is_empty_bay(place) {
    // Only a frame can go here, so a spare one is fetched without being lifted first.
    attempt(:carry(:frame(:yard), place))
  } else {
    let_go()
  }
}

// Where the held piece can't go, a press swaps it for the piece that's there.
fn put_down(piece: Piece, place: Place) {
  if session.works.place_of(piece) == place {
    let_go()
  } else if not can_put(place) and piece_at(place) is some(other) {
    lift(other)
  } else {
    attempt(:carry(piece, place))
  }
}

// A dragged piece that can't go where it's dropped goes back to where it was.
pub fn drop_on(place: Place?) {
  piece = @held else return
  let_go()
  if place is some(to) and to != session.works.place_of(piece) { attempt(:carry(piece, to)) }
}

// A key can end the game between the press that grips a piece and the drag that lifts it.
pub fn lift(piece: Piece) {
  if not session.is_building { return }
  @refusal = session.works.refusal_to_lift(piece)
  if @refusal is none { @held = piece }
}

fn attempt(move: Move) {
  @refusal = session.works.refusal(move)
  if @refusal is not none { return }
  @held = none
  session.play(move)
}

fn piece_at(place: Place) -> Piece? {
  :at(id) = place else return none
  if session.works.stages[id] is :framed(_) { return :frame(place) }
  :stone(try session.works.stones.find_where(stone => stone.place == place))
}

fn is_empty_bay(place: Place) -> Bool {
  :at(id) = place else return false
  session.works.stages[id] is :unbuilt and not session.works.plan.parts[id].is_pier()
}
