const two_wide = Tier { piers: [10, 4, 10], bays: [round(2), flat(2)] }

fn describe(plan: Plan) -> List<Text> {
  plan.parts.map(part => {
    base = part.base.map(id => plan.parts[id].title()) else "the ground"
    "{part.title()} weighs {part.weight} on {base}"
  })
}

test "an upper pier stands on the pier below it, or else on an arch" {
  upper = Tier { first_column: 1, piers: [2, 6], bays: [pointed(1)] }
  plan = plan_for([two_wide, upper]) else panic("the plan was refused")
  expect describe(plan) == [
    "pier A weighs 10 on the ground",
    "pier B weighs 4 on the ground",
    "pier C weighs 10 on the ground",
    "arch AB weighs 24 on the ground",
    "arch BC weighs 24 on the ground",
    "pier D weighs 2 on arch AB",
    "pier E weighs 6 on pier B",
    "arch DE weighs 12 on arch AB",
  ]
}

test "a bay can't straddle two arches or hang off the end" {
  upper = Tier { first_column: each(1, 3, 5), piers: [2, 2], bays: [round(2)] }
  expect plan_for([two_wide, upper]) is none
}

test "a part can't stand on itself" {
  pier = Part { name: "A", tier: 0, column: 0, span: 0, weight: 2, base: 0, arch: none }
  expect Plan.checked([pier]) is none
}

// The parts are A, B, C, AB and BC, and then D on AB, E on B, and DE.
test "an arch has to join two piers that stand on its own floor" {
  upper = Tier { first_column: 1, piers: [2, 6], bays: [pointed(1)] }
  var parts = (plan_for([two_wide, upper]) else panic("the plan was refused")).parts
  expect Plan.checked(parts) is not none
  match each(0..5) {
    0 => parts[7].arch = Arch { shape: :round, left: 3, right: 6 }
    1 => parts[7].arch = Arch { shape: :round, left: 6, right: 5 }
    2 => parts[7].base = none
    3 => parts[7].base = 1
    else => parts[6].base = 2
  }

  expect Plan.checked(parts) is none
}
