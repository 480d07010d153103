// Follows the weight of a bridge down to the ground.
import ./plan { Part, PartId, Plan }
import ./stage { Stage, free_arch, has_footing, is_supported }

// Whether a part hands its load to the ground, as the lowest piers and their frames do.
pub fn is_grounded(part: Part, stage: Stage) -> Bool {
  part.base is none and if part.is_pier() { stage is :standing } else { stage is :framed(_) }
}

// How much of its load a part hands to the part `below`. A free arch gives half to each of its
// piers, and any odd unit to the right one. Anything else gives it all to its base.
pub spec fn load_share(part: Part, stage: Stage, load: Int, below: Int) -> Int {
  if part.arch is some(arch) and stage is :standing {
    if below == arch.left { load / 2 } else if below == arch.right { load - load / 2 } else { 0 }
  } else if part.base is some(base) and base == below {
    load
  } else {
    0
  }
}

// What the parts from `first` on hand to the part `below`.
pub spec fn load_from_above(
  plan: Plan,
  stages: [Stage],
  loads: [Int],
  first: Int,
  below: Int,
) -> Int {
  range_list(first, loads.size).sum(id => load_share(plan.parts[id], stages[id], loads[id], below))
}

// What the parts from `first` on hand to the ground.
pub spec fn load_on_ground(plan: Plan, stages: [Stage], loads: [Int], first: Int) -> Int {
  range_list(first, loads.size)
    .sum(id => if is_grounded(plan.parts[id], stages[id]) { loads[id] } else { 0 })
}

// Returns each part's load, which is its own weight and all that bears on it.
pub fn carry_down(plan: Plan, stages: [Stage], weights: [Int]) -> List<Int> {
  proved require is_supported(plan, stages) and weights.size == stages.size
  proved require every id in 0..stages.size {
    weights[id] >= 0 and if stages[id] is :unbuilt { weights[id] == 0 }
  }

  claim result.size == weights.size
  claim every load in result { load >= 0 }
  claim every id in 0..result.size {
    result[id] == weights[id] + load_from_above(plan, stages, result, 0, id)
  }

  // All the weight reaches the ground, through piers or frames.
  claim load_on_ground(plan, stages, result, 0) == weights.sum()

  var loads: List<Int> = weights
  for id in reverse 0..weights.size {
    invariant loads.size == weights.size
    invariant every i in 0..loads.size {
      loads[i] >= 0 and if stages[i] is :unbuilt { loads[i] == 0 }
    }

    invariant load_on_ground(plan, stages, loads, id) + loads[..id].sum() == weights.sum()
    invariant every i in 0..loads.size {
      loads[i] == weights[i] + load_from_above(plan, stages, loads, id, i)
    }

    spec before = loads
    load = loads[id]
    if free_arch(plan.parts[id], stages[id]) is some(arch) {
      loads[arch.left] += load / 2
      loads[arch.right] += load - load / 2
    } else if plan.parts[id].base is some(base) {
      loads[base] += load
    }

    // This part's load went to the ground or to parts below it, so the sums over the parts that are
    // done gain just its share.
    prove has_footing(plan.parts[id], stages, stages[id])
    prove range_list(id, loads.size) == [id] + range_list(id + 1, loads.size)
    spec grounded = if is_grounded(plan.parts[id], stages[id]) { load } else { 0 }
    prove before[..id + 1].sum() == before[..id].sum() + load
    prove loads[..id].sum() + grounded == before[..id].sum() + load
    prove load_on_ground(plan, stages, before, id)
      == load_on_ground(plan, stages, before, id + 1) + grounded
    prove every i in 0..loads.size {
      load_from_above(plan, stages, before, id, i)
        == load_from_above(plan, stages, before, id + 1, i)
          + load_share(plan.parts[id], stages[id], load, i)
    }

    prove load_on_ground(plan, stages, loads, id) == load_on_ground(plan, stages, before, id)
    prove every i in 0..loads.size {
      load_from_above(plan, stages, loads, id, i) == load_from_above(plan, stages, before, id, i)
    }
  }

  loads
}
