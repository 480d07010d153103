// The changes that can be made to a design.
import ./design { Design, Flaw }
import ./drafting { Tier, round }
import ./plan { Shape, Weight }

const new_pier: Weight = 12
const new_stone: Weight = 4

// The numbers are as they were typed, so they may be beyond any limit.
pub type Edit =
  | rename(Text)
  | set_frames(Int)
  | add_stone
  | set_stone(stone: Size, weight: Int)
  | remove_stone(Size)
  | add_tier
  | change_tier(tier: Size, change: TierEdit)
  | remove_tier(Size)

pub type TierEdit =
  | set_first_column(Int)
  | set_pier(pier: Size, weight: Int)
  | add_bay
  | set_shape(bay: Size, shape: Shape)
  | set_span(bay: Size, span: Int)
  | remove_bay(Size)

pub fn new_design() -> Design {
  Design([one_bay_at(0)], 1) catch _ { panic("a new design is beyond the limits") }
}

fn one_bay_at(first_column: u8) -> Tier {
  Tier { first_column, piers: [new_pier, new_pier], bays: [round(1)] }
}

// Fails with the limit that the change would break.
pub fn edited(design: Design, change: Edit) -> Design {
  var tiers = design.tiers, frames = design.frames, stones = design.stones, name = design.name
  match change {
    :rename(text) => name = text
    :set_frames(count) => frames = Size.of(count) else fail Flaw.frame_count
    :add_stone => stones.push(new_stone)
    :set_stone(index, weight) => stones[index] = Weight.of(weight) else fail Flaw.stone_weight
    :remove_stone(index) => _ = stones.remove(index)
    :add_tier => tiers.push(one_bay_at(tiers[tiers.size - 1].first_column))
    :change_tier(index, tier_change) => tiers[index] = edited_tier(tiers[index], tier_change)
    :remove_tier(index) => {
      _ = tiers.remove(index)

      // Columns count from the left end of whichever tier is now the lowest.
      shift = copy tiers.first()?.first_column else fail Flaw.tier_count
      for edit tier in tiers { tier.first_column -= shift }
    }
  }

  Design(tiers, frames, stones, name)
}

// A bay comes and goes with the pier on its right.
fn edited_tier(tier: Tier, change: TierEdit) -> Tier {
  var first_column = tier.first_column, piers = tier.piers, bays = tier.bays
  match change {
    :set_first_column(column) => first_column = u8.of(column) else fail Flaw.overhang
    :set_pier(index, weight) => piers[index] = Weight.of(weight) else fail Flaw.pier_weight
    :set_shape(index, shape) => bays[index].shape = shape
    :set_span(index, span) => bays[index].span = u8.of(span) else fail Flaw.span
    :add_bay => {
      bays.push(round(1))
      piers.push(new_pier)
    }
    :remove_bay(index) => {
      _ = bays.remove(index)
      _ = piers.remove(index + 1)
    }
  }

  Tier { first_column, piers, bays }
}
