// What the page says about a bridge.
import ./works { Piece, Place, Works }

pub fn place_name(works: Works, place: Place) -> Text {
  if place is :at(id) { works.plan.parts[id].title() } else { "the yard" }
}

// What to do next with empty hands.
pub fn next_step(works: Works) -> Text {
  if works.stages.has(:framed(0)) {
    "A keystone is in. Pick up its frame when the piers can take the thrust."
  } else if works.refusal(:wait) is none {
    "A keystone is on its way down. Make another move, or wait."
  } else {
    "Choose a dotted bay to set a frame there."
  }
}

pub fn where_to_put(piece: Piece) -> Text {
  match piece {
    :frame(:yard) => "Put the frame in an empty bay."
    :frame(_) => "Move the frame to an empty bay or the yard. That frees its arch."
    :stone(_) => "Put the stone on a pier, or in the yard."
  }
}
