import ./drafting { Tier, round }
import ./notation { bridge, play, works_for }

fn falls_in(works: Works) -> Text {
  collapse = collapse_of(works) else return "nothing"
  collapse.falls.map((id, fall) => "{works.plan.parts[id].name}:{fall.wave}").join(" ")
}

test "a collapse runs along an arcade until it meets a pier that can stand alone" {
  tier = Tier { piers: [2, 2, 6, 6], bays: [round(1), round(1), round(1)] }
  works = play(works_for([tier], stones: [4]), "yard>CD CD>BC 4>B BC>AB")
  expect falls_in(works) == "nothing"

  ruin = play(works, "4>yard AB>yard")
  expect falls_in(ruin) == "A:0 AB:0 B:1 BC:1"
  collapse = collapse_of(ruin) else panic("it stood")
  expect collapse.first == 0 and collapse.later == [1]
  expect collapse.falls.all((_, fall) => fall.is_leftward)
}

test "whatever stands on a fallen arch falls with it" {
  tiers = [Tier { piers: [20, 6], bays: [round(1)] }, Tier { piers: [6, 2], bays: [round(1)] }]
  works = play(works_for(tiers), "yard>AB AB>CD")
  expect falls_in(works) == "B:0 AB:0 D:0 CD:0"
}

// I stands on CD, H on C, G on BC and F on B. Only pier A is left.
test "a collapse can go back and forth between the tiers" {
  works = play(
    bridge("market-bridge"),
    "yard>AB yard>BC 6>B 10>B AB>yard BC>CD 10>C CD>FG 6>F FG>GH GH>HI",
  )
  collapse = collapse_of(works) else panic("it stood")
  piers = [collapse.first] + collapse.later
  expect piers.map(pier => copy works.plan.parts[pier].name) == ["D", "H", "C", "B"]
  expect falls_in(works) == "D:0 CD:0 I:0 HI:0 H:1 GH:1 C:2 BC:2 G:2 FG:2 B:3 AB:3 F:3"
  expect collapse.falls.all((_, fall) => not fall.is_leftward)
}

test "each pier falls the way that it's pushed, and takes its arches with it" {
  tier = Tier { piers: [2, 20, 20, 1], bays: [round(1), round(1), round(1)] }
  works = play(works_for([tier]), "yard>AB AB>CD CD>yard")
  expect falls_in(works) == "D:0 CD:0 A:1 AB:1"
  collapse = collapse_of(works) else panic("it stood")
  expect collapse.falls.values().map(fall => fall.is_leftward) == [false, false, true, true]
}
