import ./drafting { Bay, round }
import ./levels { levels }

fn tier_of(spans: [u8], first_column: u8 = 0, weight: Weight = 6) -> Tier {
  Tier { first_column, piers: List.filled(spans.size + 1, weight), bays: spans.map(round) }
}

const single = tier_of([1])

test "each of the twelve bridges is a design, and starts as one just as it does itself" {
  level = levels[each(0..12)]
  expect level.design().start() == level.start()
}

test "a design may go right up to each limit" {
  tiers: List<Tier> = [
    tier_of([3, 3, 3], weight: 60),
    tier_of([3, 3, 3], weight: 1),
    tier_of([1; 6], 3),
  ]
  expect Design(tiers, 2, [12, 1], "🌉".repeat(40)).start().stages.size == 15 + 12
  expect Design([single], 1, [4, 4]).title() == "Untitled bridge"
}

test "a step beyond each limit is refused for its own reason" {
  expect Design([], 1) fails Flaw.tier_count
  expect Design([single; 4], 1) fails Flaw.tier_count
  expect Design([single, tier_of([])], 1) fails Flaw.empty_tier
  expect Design([tier_of([each(0, 4)])], 1) fails Flaw.span
  expect Design([tier_of([1], weight: each(0, 61))], 1) fails Flaw.pier_weight
  expect Design([tier_of([1; 7]), tier_of([1; 6])], 1) fails Flaw.arch_count
  expect Design([tier_of([3, 3, 3, 1])], 1) fails Flaw.width
  expect Design([tier_of([1], 1)], 1) fails Flaw.ground_shift
  expect Design([single, tier_of([1], each(1, 255))], 1) fails Flaw.overhang
  expect Design([single], each(0, 3)) fails Flaw.frame_count
  expect Design([single], 1, [1, 1, 1]) fails Flaw.stone_count
  expect Design([single], 1, [each(0, 13)]) fails Flaw.stone_weight
  expect Design([single], 1, name: "x".repeat(41)) fails Flaw.long_name
}

// The columns at which a tier's piers stand.
fn columns_of(tier: Tier) -> List<Int> {
  List.filled_by(
    tier.piers.size,
    i => Int(tier.first_column) + tier.bays[..i].sum(bay => Int(bay.span)),
  )
}

// A bay lies within one below if it's over that tier, and none of that tier's piers is under it.
fn lies_on(upper: Tier, lower: Tier) -> Bool {
  (above, below) = (columns_of(upper), columns_of(lower))
  above[0] >= below[0]
    and above[above.size - 1] <= below[below.size - 1]
    and below.all(
      column => above.has(column) or column < above[0] or column > above[above.size - 1]
    )
}

test "tiers are taken exactly when each upper bay lies within one bay of the tier below" {
  rows: List<List<u8>> = [[1], [2], [3], [1, 1], [1, 2], [2, 1], [3, 2], [1, 3, 1]]
  (ground, middle) = (tier_of(each(rows)), tier_of(each(rows), u8(each(0..4))))
  for spans in rows {
    for first_column in 0..5 {
      top = tier_of(spans, u8(first_column))
      if lies_on(middle, ground) and lies_on(top, middle) {
        expect Design([ground, middle, top], 1).tiers.size == 3
      } else {
        expect Design([ground, middle, top], 1) fails Flaw.overhang
      }
    }
  }
}
