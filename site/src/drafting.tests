const two_wide = Tier { piers: [10, 4, 10], bays: [round(2), flat(2)] }

fn describe(plan: Plan) -> List<Text> {
  plan.parts.map(part => {
    base = part.base.map(id => plan.parts[id].title()) else "the ground"
    "{part.title()} weighs {part.weight} on {base}"
  })
}

test "an upper pier stands on the pier below it, or else on an arch" {
  upper = Tier { first_column: 1, piers: [2, 6], bays: [pointed(1)] }
  plan = draft([two_wide, upper]) else panic("the plan was refused")
  expect describe(plan) == [
    "pier A weighs 10 on the ground",
    "pier B weighs 4 on the ground",
    "pier C weighs 10 on the ground",
    "arch AB weighs 24 on the ground",
    "arch BC weighs 24 on the ground",
    "pier D weighs 2 on arch AB",
    "pier E weighs 6 on pier B",
    "arch DE weighs 12 on arch AB",
  ]
}

test "a bay can't straddle two arches or hang off the end" {
  upper = Tier { first_column: each(1, 3, 5), piers: [2, 2], bays: [round(2)] }
  expect draft([two_wide, upper]) is none
}

test "a part can't stand on itself" {
  pier = Part { name: "A", tier: 0, column: 0, span: 0, weight: 2, base: 0, arch: none }
  expect Plan.checked([pier]) is none
}
