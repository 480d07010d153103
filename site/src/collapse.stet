// When a pier gives way its arches fall, which can unbalance the next pier, and so on.
import ./forces { first_to_give_way, forces_in }
import ./plan { PartId }
import ./stage { is_held_up }
import ./works { Works }

part proofs/collapse

// `wave` counts the piers that gave way before the one that brought this part down.
pub data Fall { wave: Int, is_leftward: Bool }

// `later` has the other piers that gave way, in order, and `falls` has every part that came down.
// `ruins` has the bridge as each of those piers found it, and then as it was left.
pub data Collapse {
  first: PartId,
  later: List<PartId>,
  falls: Map<PartId, Fall>,
  ruins: ProofOnly<List<Works>>,
}

pub fn collapse_of(works: Works) -> Collapse? {
  claim result?.first == first_to_give_way(works)
  claim if result is some(collapse) {
    piers = [collapse.first] + collapse.later
    remains = collapse.ruins[piers.size]
    is_chain(works, piers, collapse.ruins)
      and first_to_give_way(remains) is none
      and records_falls(works, collapse.falls, collapse.ruins)
      and is_what_stays(works, piers, remains)
  }

  claim terminates

  first = try first_to_give_way(works)
  var falls = Map<PartId, Fall>(), later = List<PartId>()
  var ruin = topple(works, first, 0, edit falls)
  spec var ruins: List<Works> = [works, ruin]
  while first_to_give_way(ruin) is some(pier) {
    invariant is_chain(works, [first] + later, ruins) and identical(ruin, ruins[later.size + 1])
    invariant records_falls(works, falls, ruins)
    invariant is_what_stays(works, [first] + later, ruin)
    decreases ruin.stages.count(stage => stage is not :unbuilt)

    spec (earlier, earlier_falls, piers, earlier_ruins) = (ruin, falls, [first] + later, ruins)
    later.push(pier)
    ruin = topple(ruin, pier, later.size, edit falls)
    spec ruins += [ruin]
    prove [first] + later == piers + [pier]
    proof chain_grows(works, piers, earlier_ruins, pier, ruin)
    proof record_grows(works, earlier_falls, earlier_ruins, falls, ruin)
    proof less_stays(works, piers, earlier, pier, ruin)
  }

  Collapse { first, later, falls, ruins: proof_only(ruins) }
}

// Each pier is the one that the rule picks in the ruin that the one before it left.
spec fn is_chain(works: Works, piers: [PartId], ruins: [Works]) -> Bool {
  ruins.size == piers.size + 1 and identical(ruins[0], works) and every wave, pier in piers {
    first_to_give_way(ruins[wave]) == pier and identical(ruins[wave + 1], ruins[wave].without(pier))
  }
}

// Only built parts fall, and each ruin lacks just those that fell in earlier waves.
spec fn records_falls(works: Works, falls: Map<PartId, Fall>, ruins: [Works]) -> Bool {
  (every id, fall in falls {
    id < works.stages.size and works.stages[id] is not :unbuilt and 0 <= fall.wave < ruins.size - 1
  })
    and every wave, ruin in ruins {
      ruin.stages.size == works.stages.size and every id in 0..works.stages.size {
        ruin.stages[id]
          == if falls.get(id) is some(fall) and fall.wave < wave {
            :unbuilt
          } else {
            works.stages[id]
          }
      }
    }
}

// Nothing is left hanging in the air, and nothing falls unless it gave way or lost a support.
spec fn is_what_stays(works: Works, piers: [PartId], ruin: Works) -> Bool {
  identical(ruin.plan, works.plan) and every id, part in works.plan.parts {
    ruin.stages[id]
      == if not piers.has(id) and is_held_up(part, ruin.stages) {
        works.stages[id]
      } else {
        :unbuilt
      }
  }
}

pub fn fall_of(collapse: Collapse?, id: PartId) -> Fall? { (try collapse).falls.get(id) }

fn topple(works: Works, pier: PartId, wave: Int, edit falls: Map<PartId, Fall>) -> Works {
  claim identical(result, works.without(pier))
  claim adds_wave(works, result, wave, old falls, falls)

  fall = Fall { wave, is_leftward: forces_in(works).pushes[pier] < 0 }
  ruin = works.without(pier)
  for id, stage in ruin.stages {
    invariant every i: PartId {
      falls.get(i)
        == if i < id and ruin.stages[i] != works.stages[i] { fall } else { (old falls).get(i) }
    }

    if stage != works.stages[id] { falls[id] = fall }
  }

  ruin
}
