// The arrows look one move ahead while a piece is held.
import ./dragging
import ./forces { forces_in }
import ./hand
import ./session
import ./works { Works }

// How things would be if the held piece were put where the player is pointing. Until that's
// somewhere it can go, the piece is taken to be in the yard.
pub live foreseen = foresee()

pub live works = @foreseen else session.works
pub live forces = forces_in(@works)

fn foresee() -> Works? {
  piece = try hand.held

  // A piece that's dragged over its own place would stay there.
  if dragging.point is not none and hand.aim == session.works.place_of(piece) { return none }
  session.works.after(
    :carry(piece, if hand.aim is some(place) and hand.can_put(place) { place } else { :yard })
  )
}
