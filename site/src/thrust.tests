import ./drafting { Tier, flat, plan_for, round }

expect [thrust(:pointed, 12), thrust(:round, 12), thrust(:flat, 12)] == [3, 6, 9]
expect [thrust(:pointed, 13), thrust(:round, 13), thrust(:flat, 13)] == [4, 7, 10]

test "freeing the next arch balances a pier, and hands the thrust on" {
  plan = plan_for([Tier { piers: [2, 2, 2], bays: [round(1), flat(1)] }]) else panic("no plan")
  var stages: List<Stage> = [:standing, :standing, :standing, :standing, :framed(0)]
  expect spread_thrust(plan, stages, [8, 8, 2, 12, 12]) == [-6, 6, 0, 0, 0]
  stages[4] = :standing
  expect spread_thrust(plan, stages, [8, 14, 8, 12, 12]) == [-6, -3, 9, 0, 0]
}

test "an upper pier's push travels down a pier, or through the arch that it stands on" {
  plan = plan_for([
    Tier { piers: [10, 20], bays: [round(2)] },
    Tier { piers: [2, 3], bays: [round(1)] },
  ]) else panic("no plan")
  pushes = spread_thrust(plan, List.filled(6, Stage.standing), [34, 37, 33, 8, 9, 12])
  expect pushes == [-17 - 6, 17 + 6, 6, -6, 6, 0]
}
