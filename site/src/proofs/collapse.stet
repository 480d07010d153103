// Each thing that's claimed of a collapse still holds after one more pier has fallen.
part of collapse

proof fn chain_grows(works: Works, piers: [PartId], ruins: [Works], pier: PartId, ruin: Works) {
  require is_chain(works, piers, ruins)
  require first_to_give_way(ruins[piers.size]) == pier
  require identical(ruin, ruins[piers.size].without(pier))
  claim is_chain(works, piers + [pier], ruins + [ruin])
}

proof fn record_grows(
  works: Works,
  falls: Map<PartId, Fall>,
  ruins: [Works],
  more: Map<PartId, Fall>,
  ruin: Works,
) {
  require ruins.size > 0 and records_falls(works, falls, ruins)
  require adds_wave(ruins[ruins.size - 1], ruin, ruins.size - 1, falls, more)
  claim records_falls(works, more, ruins + [ruin])
}

proof fn less_stays(works: Works, piers: [PartId], before: Works, pier: PartId, after: Works) {
  require is_what_stays(works, piers, before) and identical(after, before.without(pier))
  claim is_what_stays(works, piers + [pier], after)
}

// `more` has all of `falls`, and also the parts that came down between `before` and `after`.
spec fn adds_wave(
  before: Works,
  after: Works,
  wave: Int,
  falls: Map<PartId, Fall>,
  more: Map<PartId, Fall>,
) -> Bool {
  after.stages.size == before.stages.size and every id: PartId {
    if id < before.stages.size and after.stages[id] != before.stages[id] {
      after.stages[id] is :unbuilt and more.get(id) is some(fall) and fall.wave == wave
    } else {
      more.get(id) == falls.get(id)
    }
  }
}
