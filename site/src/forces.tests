import ./drafting { Tier, round }
import ./notation { bridge, play, works_for }
import ./plan { Weight }

// Each arch weighs 12, and thrusts with 6.
fn failure_after(piers: [Weight], moves: Str) -> Text {
  works = play(works_for([Tier { piers, bays: [round(1), round(1)] }], stones: [4]), moves)
  first_to_give_way(works).map(pier => copy works.plan.parts[pier].name) else "none"
}

test "a pier holds at exactly its limit, and fails just beyond it" {
  expect failure_after([6, 6, 6], "yard>AB AB>yard") == "none"
  expect failure_after([6, 5, 6], "yard>AB AB>yard") == "B"
}

test "an arch doesn't push while it's on its frame" {
  expect failure_after([1, 1, 1], "yard>AB") == "none"
}

test "a stone steadies a pier, and so does a free neighbor, but not a framed one" {
  expect failure_after([6, 2, 6], "yard>AB AB>BC") == "B"
  expect failure_after([6, 2, 6], "yard>AB 4>B AB>BC") == "none"
  expect failure_after([6, 2, 6], "yard>AB 4>B AB>BC 4>yard") == "B"
  expect failure_after([6, 2, 6], "yard>AB 4>B AB>BC BC>yard 4>yard") == "none"
}

test "the pier that's furthest beyond its limit goes first, and the earlier one in a tie" {
  expect failure_after([4, 2, 6], "yard>AB AB>yard") == "B"
  expect failure_after([2, 2, 6], "yard>AB AB>yard") == "A"
}

// A's load is odd and H's is even, so H would be further beyond a limit that wasn't rounded down.
test "piers are ranked by their limits as rounded down" {
  works = play(bridge("market-bridge"), "yard>AB yard>BC 6>B 10>B AB>CD BC>yard CD>GH GH>EF")
  (forces, a, h) = (forces_in(works), 0, 10)
  expect works.plan.parts[a].name == "A" and works.plan.parts[h].name == "H"
  expect (forces.pushes[a], forces.loads[a], forces.resistance(a)) == (-29, 55, 27)
  expect (forces.pushes[h], forces.loads[h], forces.resistance(h)) == (6, 8, 4)
  expect first_to_give_way(works) == a
}
