import ./levels { levels }
import ./link
import ./notation { design_at }
import ./survey { made_up_design }

fn after(change: Edit) -> Text {
  link.write(edited(design_at("plan=1-r1-2-f3-3_c2-4-p1-5-r1-6&frames=1&stones=9,7"), change))
}

expect link.write(new_design()) == "plan=12-r1-12&frames=1"

test "each edit changes what it names, and nothing else" {
  (lower, upper, rest) = ("plan=1-r1-2-f3-3", "c2-4-p1-5-r1-6", "&frames=1&stones=9,7")
  expect after(:rename("x")) == "{lower}_{upper}{rest}&name=x"
  expect after(:set_frames(2)) == "{lower}_{upper}&frames=2&stones=9,7"
  expect after(:set_stone(0, 12)) == "{lower}_{upper}&frames=1&stones=12,7"
  expect after(:remove_stone(0)) == "{lower}_{upper}&frames=1&stones=7"
  expect after(:add_tier) == "{lower}_{upper}_c2-12-r1-12{rest}"
  expect after(:remove_tier(1)) == "{lower}{rest}"
  expect after(:remove_tier(0)) == "plan=4-p1-5-r1-6{rest}"
  expect after(:change_tier(1, :set_first_column(0))) == "{lower}_4-p1-5-r1-6{rest}"
  expect after(:change_tier(1, :set_pier(2, 60))) == "{lower}_c2-4-p1-5-r1-60{rest}"
  expect after(:change_tier(1, :set_shape(1, :flat))) == "{lower}_c2-4-p1-5-f1-6{rest}"
  expect after(:change_tier(1, :remove_bay(0))) == "{lower}_c2-4-r1-6{rest}"
  expect after(:change_tier(0, :set_span(0, 2))) == "plan=1-r2-2-f3-3_{upper}{rest}"
  expect after(:change_tier(0, :add_bay)) == "{lower}-r1-12_{upper}{rest}"
}

test "an edit that would break a limit is refused, with the reason" {
  expect after(:add_stone) fails Flaw.stone_count
  expect after(:set_stone(1, each(-1, 0, 13, 260))) fails Flaw.stone_weight
  expect after(:set_frames(each(-1, 3))) fails Flaw.frame_count
  expect after(:change_tier(0, :set_pier(0, each(0, 61, 262)))) fails Flaw.pier_weight
  expect after(:change_tier(1, :set_first_column(each(-1, 3, 256)))) fails Flaw.overhang
}

test "an edit can't take away what a tier stands on, or the last of anything" {
  expect after(:change_tier(0, each(TierEdit.remove_bay(1), :set_span(1, 2)))) fails Flaw.overhang
  expect edited(new_design(), :change_tier(0, :remove_bay(0))) fails Flaw.empty_tier
  expect edited(new_design(), :remove_tier(0)) fails Flaw.tier_count
}

test "The Great Aqueduct has no room for a thirteenth arch, on any tier" {
  expect edited(levels[11].design(), :change_tier(each(0..3), :add_bay)) fails Flaw.arch_count
}

test "any design can be drawn from a new one, and no edit on the way is refused" (seed: u32) {
  goal = made_up_design(seed)
  var design = edited(new_design(), :set_frames(goal.frames))
  for index, weight in goal.stones {
    design = edited(edited(design, :add_stone), :set_stone(index, weight))
  }

  for index, tier in goal.tiers {
    if index > 0 { design = edited(design, :add_tier) }
    var changes: List<TierEdit> = [
      :set_first_column(tier.first_column),
      :set_pier(0, tier.piers[0]),
    ]
    for i, bay in tier.bays {
      if i > 0 { changes.push(:add_bay) }
      changes.push(:set_span(i, bay.span))
      changes.push(:set_shape(i, bay.shape))
      changes.push(:set_pier(i + 1, tier.piers[i + 1]))
    }

    for change in changes { design = edited(design, :change_tier(index, change)) }
  }

  expect design == goal
}
