import ./drafting { Tier, round }
import ./notation { play, works_for }

fn falls_in(works: Works) -> Text {
  collapse = collapse_of(works) else return "nothing"
  collapse.falls.map((id, fall) => "{works.plan.parts[id].name}:{fall.wave}").join(" ")
}

test "a collapse runs along an arcade until it meets a pier that can stand alone" {
  tier = Tier { piers: [2, 2, 6, 6], bays: [round(1), round(1), round(1)] }
  works = play(works_for([tier], stones: [4]), "yard>CD CD>BC 4>B BC>AB")
  expect falls_in(works) == "nothing"

  ruin = play(works, "4>yard AB>yard")
  expect falls_in(ruin) == "A:0 AB:0 B:1 BC:1"
  collapse = collapse_of(ruin) else panic("it stood")
  expect collapse.first == 0 and collapse.later == [1]
  expect collapse.falls.all((_, fall) => fall.is_leftward)
}

test "whatever stands on a fallen arch falls with it" {
  tiers = [Tier { piers: [20, 6], bays: [round(1)] }, Tier { piers: [6, 2], bays: [round(1)] }]
  works = play(works_for(tiers), "yard>AB AB>CD")
  expect falls_in(works) == "B:0 AB:0 D:0 CD:0"
}
