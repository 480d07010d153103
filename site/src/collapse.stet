// When a pier gives way its arches fall, which can unbalance the next pier, and so on.
import ./forces { first_to_give_way, forces_in }
import ./plan { PartId }
import ./works { Works }

// `wave` counts the piers that gave way before the one that brought this part down.
pub data Fall { wave: Int, is_leftward: Bool }

// `later` has the other piers that gave way, in order, and `falls` has every part that came down.
pub data Collapse { first: PartId, later: List<PartId> = [], falls: Map<PartId, Fall> = Map() }

pub fn collapse_of(works: Works) -> Collapse? {
  claim result?.first == first_to_give_way(works)

  first = try first_to_give_way(works)
  var falls = Map<PartId, Fall>(), later = List<PartId>()
  var ruin = topple(works, first, 0, edit falls)
  while first_to_give_way(ruin) is some(pier) {
    later.push(pier)
    ruin = topple(ruin, pier, later.size, edit falls)
  }

  Collapse { first, later, falls }
}

pub fn fall_of(collapse: Collapse?, id: PartId) -> Fall? { (try collapse).falls.get(id) }

fn topple(works: Works, pier: PartId, wave: Int, edit falls: Map<PartId, Fall>) -> Works {
  fall = Fall { wave, is_leftward: forces_in(works).pushes[pier] < 0 }
  ruin = works.without(pier)
  for id, stage in ruin.stages {
    if stage != works.stages[id] { falls[id] = fall }
  }

  ruin
}
