// The forces in a bridge as it stands, and the pier that gives way under them, if one does.
import ./loads { carry_down, load_from_above, load_on_ground }
import ./plan { PartId, Plan }
import ./thrust { push_from_above, spread_thrust }
import ./works { Stone, Works }

// For each part, the load that it carries and the unbalanced thrust on it.
pub data Forces { loads: List<Int>, pushes: List<Int> }

pub fn forces_in(works: Works) -> Forces {
  spec plan = works.plan.value
  claim result.loads.size == works.stages.size and result.pushes.size == works.stages.size
  claim load_on_ground(plan, works.stages, result.loads, 0) == masonry(works) + ballast(works)
  claim every id in 0..works.stages.size {
    result.loads[id] >= 0
      and result.loads[id]
        == weight_at(works, id) + load_from_above(plan, works.stages, result.loads, 0, id)
      and result.pushes[id]
        == push_from_above(plan, works.stages, result.loads, result.pushes, 0, id)
  }

  loads = carry_down(works.plan.value, works.stages, own_weights(works))
  pushes = spread_thrust(works.plan.value, works.stages, loads)
  Forces { loads, pushes }
}

// The weight of every pier and arch that has been built, whether or not it's still on a frame.
spec fn masonry(works: Works) -> Int {
  range_list(0, works.stages.size).sum(id => built_weight(works, id))
}

spec fn built_weight(works: Works, id: Int) -> Int {
  if works.stages[id] is :unbuilt { 0 } else { Int(works.plan.parts[id].weight) }
}

spec fn ballast_on(stones: [Stone], id: Int) -> Int {
  stones.sum(stone => if stone.place is :at(pier) and pier == id { Int(stone.weight) } else { 0 })
}

spec fn weight_at(works: Works, id: Int) -> Int {
  built_weight(works, id) + ballast_on(works.stones, id)
}

// The weight of the stones that aren't in the yard.
spec fn ballast(works: Works) -> Int {
  works.stones.sum(stone => if stone.place is :yard { 0 } else { Int(stone.weight) })
}

// What each part weighs, together with any stones on it.
pub fn own_weights(works: Works) -> List<Int> {
  claim result.size == works.stages.size and result.sum() == masonry(works) + ballast(works)
  claim every id in 0..result.size { result[id] == weight_at(works, id) }
  claim every id in 0..result.size {
    result[id] >= 0 and if works.stages[id] is :unbuilt { result[id] == 0 }
  }

  var weights = List<Int>()
  for id, stage in works.stages {
    weights.push(if stage is :unbuilt { 0 } else { Int(works.plan.parts[id].weight) })
  }

  for index, stone in works.stones {
    invariant every id in 0..weights.size {
      weights[id] == built_weight(works, id) + ballast_on(works.stones[..index], id)
    }

    if stone.place is :at(pier) { weights[pier] += stone.weight }
  }

  weights
}

// A pier resists a thrust of up to half its load, rounded down.
pub fn Forces.resistance(self, pier: PartId) -> Int {
  claim if @loads[pier] >= 0 { 2 * result <= @loads[pier] < 2 * (result + 1) }

  @loads[pier] / 2
}

// How far a pier's unbalanced thrust is beyond what it resists.
pub fn Forces.excess(self, pier: PartId) -> Int { @pushes[pier].abs() - @resistance(pier) }

spec fn is_overpowered(works: Works, forces: Forces, id: Int) -> Bool {
  works.plan.parts[id].arch is none
    and works.stages[id] is :standing
    and 2 * forces.pushes[id].abs() > forces.loads[id]
}

// All the piers that can't hold, in the plan's order.
pub fn overpowered_piers(works: Works) -> List<PartId> {
  claim every id in 0..works.stages.size {
    result.has(id) == is_overpowered(works, forces_in(works), id)
  }

  forces = forces_in(works)
  List.filled_by(works.stages.size, id => PartId(id)).filter(id => {
    works.stages[id] is :standing and works.plan.parts[id].is_pier() and forces.excess(id) > 0
  })
}

// The claims rank piers by this, and not by `excess`, so that a slip there can't change them too.
spec fn beyond_limit(forces: Forces, id: Int) -> Int {
  max(forces.pushes[id], -forces.pushes[id]) - forces.loads[id].floor_div(2)
}

// Of the piers that can't hold, the one that's furthest beyond its limit goes first. In a tie it's
// the one with the earlier letter.
pub fn first_to_give_way(works: Works) -> PartId? {
  spec actual = forces_in(works)
  claim (result is none)
    == every id in 0..works.stages.size { not is_overpowered(works, actual, id) }
  claim if result is some(first) {
    first < works.stages.size
      and is_overpowered(works, actual, first)
      and every id in 0..works.stages.size {
        if is_overpowered(works, actual, id) {
          beyond_limit(actual, id) < beyond_limit(actual, first)
            or (beyond_limit(actual, id) == beyond_limit(actual, first) and first <= id)
        }
      }
  }

  // The pier that's blamed never has a tag that says it holds.
  claim if result is some(first) { actual.pushes[first].abs() > actual.resistance(first) }

  forces = forces_in(works)
  var weakest: PartId? = none, worst = 0
  for id, stage in works.stages {
    invariant if weakest is some(pier) {
      pier < id and is_overpowered(works, forces, pier) and worst == beyond_limit(forces, pier)
    } else {
      worst == 0
    }

    invariant every i in 0..id {
      if is_overpowered(works, forces, i) {
        weakest is some(pier)
          and (beyond_limit(forces, i) < worst or (beyond_limit(forces, i) == worst and pier <= i))
      }
    }

    if stage is :standing and works.plan.parts[id].is_pier() and forces.excess(id) > worst {
      weakest = id
      worst = forces.excess(id)
    }
  }

  weakest
}
