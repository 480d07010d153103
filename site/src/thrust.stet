// Follows the sideways thrust of the arches through a bridge. A push to the right is positive.
import ./plan { Part, Plan, Shape }
import ./stage { Stage, free_arch }

// How hard a free arch pushes outward on each of its piers. It's rounded up.
pub fn thrust(shape: Shape, load: Int) -> Int {
  claim result == exact_thrust(shape, load)
  claim if load > 0 { result > 0 }

  (load * shape.quarters).ceil_div(4)
}

spec fn exact_thrust(shape: Shape, load: Int) -> Int {
  match shape {
    :pointed => load.ceil_div(4)
    :round => load.ceil_div(2)
    :flat => (3 * load).ceil_div(4)
  }
}

// How hard a part pushes the part `below`. A free arch thrusts its piers apart, and hands any push
// that it gets to the pier on that side. Anything else hands its push to its base.
spec fn push_share(part: Part, stage: Stage, load: Int, push: Int, below: Int) -> Int {
  if part.arch is some(arch) and stage is :standing {
    if below == arch.left { return min(push, 0) - exact_thrust(arch.shape, load) }
    if below == arch.right { return max(push, 0) + exact_thrust(arch.shape, load) }
    return 0
  }

  if part.base is some(base) and base == below { push } else { 0 }
}

// How hard the parts from `first` on push the part `below`, all together.
pub spec fn push_from_above(
  plan: Plan,
  stages: [Stage],
  loads: [Int],
  pushes: [Int],
  first: Int,
  below: Int,
) -> Int {
  range_list(first, loads.size)
    .sum(id => push_share(plan.parts[id], stages[id], loads[id], pushes[id], below))
}

// Returns the unbalanced thrust on each part.
pub fn spread_thrust(plan: Plan, stages: [Stage], loads: [Int]) -> List<Int> {
  proved require plan.parts.size == stages.size and stages.size == loads.size
  claim result.size == loads.size
  claim every id in 0..result.size {
    result[id] == push_from_above(plan, stages, loads, result, 0, id)
  }

  var pushes = List.filled(loads.size, 0)
  for id in reverse 0..loads.size {
    invariant every i in 0..loads.size {
      pushes[i] == push_from_above(plan, stages, loads, pushes, id, i)
    }

    push = pushes[id]
    if free_arch(plan.parts[id], stages[id]) is some(arch) {
      outward = thrust(arch.shape, loads[id])
      pushes[arch.left] += min(push, 0) - outward
      pushes[arch.right] += max(push, 0) + outward
    } else if plan.parts[id].base is some(base) {
      pushes[base] += push
    }

    prove range_list(id, loads.size) == [id] + range_list(id + 1, loads.size)
  }

  pushes
}
