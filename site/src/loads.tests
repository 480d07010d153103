import ./drafting { Tier, plan_for, round }

// The parts are A, B, AB, C, D and CD, and pier D stands on the crown of arch AB.
fn loads_with(lower: Stage, upper: Stage, weights: [Int]) -> List<Int> {
  plan = plan_for([
    Tier { piers: [10, 20], bays: [round(2)] },
    Tier { piers: [2, 3], bays: [round(1)] },
  ]) else panic("the plan was refused")
  upper_pier: Stage = if upper is :unbuilt { :unbuilt } else { :standing }
  carry_down(plan, [:standing, :standing, lower, upper_pier, upper_pier, upper], weights)
}

test "a framed arch puts nothing on its piers" {
  expect loads_with(:framed(0), :unbuilt, [10, 20, 24, 0, 0, 0]) == [10, 20, 24, 0, 0, 0]
}

test "a free arch puts half of its load on each pier" {
  expect loads_with(:standing, :unbuilt, [10, 20, 24, 0, 0, 0]) == [22, 32, 24, 0, 0, 0]
}

test "an upper frame bears on the arch below, whose odd unit goes to the right" {
  expect loads_with(:standing, :framed(0), [10, 20, 24, 2, 3, 12]) == [31, 40, 39, 2, 3, 12]
}

test "a free upper arch bears on its own piers" {
  expect loads_with(:standing, :standing, [10, 20, 24, 2, 3, 12]) == [34, 37, 33, 8, 9, 12]
}
