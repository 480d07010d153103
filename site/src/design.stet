// A bridge of the player's own, and the limits that it has to keep within.
import ./drafting { Tier, plan_for }
import ./plan { Plan, Weight }
import ./works { Works }

pub table Flaw | message: Str {
  tier_count   | "A design has 1 to 3 tiers."
  empty_tier   | "Every tier needs at least one bay."
  span         | "A bay spans 1 to 3 columns."
  pier_weight  | "A pier weighs 1 to 60."
  arch_count   | "A design has at most 12 arches."
  width        | "A design is at most 9 columns wide."
  ground_shift | "Only an upper tier can have a first column."
  overhang     | "Each upper bay has to lie within one bay of the tier below."
  frame_count  | "A design has 1 or 2 frames."
  stone_count  | "A design has at most 2 stones."
  stone_weight | "A stone weighs 1 to 12."
  long_name    | "A name has at most 40 characters."
}

pub type Design {
  pub readonly tiers: List<Tier>,
  pub readonly frames: Size,
  pub readonly stones: List<Weight>,
  pub readonly name: Text,
}
  claim is_within_limits(@tiers, @frames, @stones, @name)

// The figures are written out again here, so that a slip in the code can't change them too.
spec fn is_within_limits(tiers: [Tier], frames: Int, stones: [Weight], name: Str) -> Bool {
  1 <= tiers.size <= 3
    and (every tier in tiers { is_fair_tier(tier) })
    and tiers.sum(tier => tier.bays.size) <= 12
    and tiers[0].first_column == 0
    and plan_for(tiers) is not none
    and 1 <= frames <= 2
    and stones.size <= 2
    and (every stone in stones { 1 <= stone <= 12 })
    and name.char_count() <= 40
}

spec fn is_fair_tier(tier: Tier) -> Bool {
  tier.bays.size >= 1
    and (every bay in tier.bays { 1 <= bay.span <= 3 })
    and (every weight in tier.piers { 1 <= weight <= 60 })
    and tier.first_column + tier.bays.sum(bay => Int(bay.span)) <= 9
}

// Fails with a limit that's broken, if one is.
pub fn Design.new(tiers: [Tier], frames: Size, stones: [Weight] = [], name: Str = "") -> Design {
  claim succeeds == is_within_limits(tiers, frames, stones, name)
  claim if succeeds {
    result.tiers == tiers
      and result.frames == frames
      and result.stones == stones
      and result.name == name
  }

  if tiers.size is not 1..=3 { fail Flaw.tier_count }
  if tiers[0].first_column != 0 { fail Flaw.ground_shift }
  if tiers.sum(tier => tier.bays.size) > 12 { fail Flaw.arch_count }
  for index, tier in tiers {
    if tier.bays.is_empty() { fail Flaw.empty_tier }
    if tier.bays.any(bay => bay.span is not 1..=3) { fail Flaw.span }
    if tier.piers.any(weight => weight is not 1..=60) { fail Flaw.pier_weight }
    if Int(tier.first_column) + tier.bays.sum(bay => Int(bay.span)) > 9 {
      fail if index == 0 { Flaw.width } else { Flaw.overhang }
    }
  }

  if plan_for(tiers) is none { fail Flaw.overhang }
  if frames is not 1..=2 { fail Flaw.frame_count }
  if stones.size > 2 { fail Flaw.stone_count }
  if stones.any(weight => weight is not 1..=12) { fail Flaw.stone_weight }
  if name.char_count() > 40 { fail Flaw.long_name }
  Design { tiers, frames, stones, name }
}

// What's the same in all the designs that count as one bridge.
pub fn Design.essence(self) -> Design {
  claim result.tiers == @tiers and result.frames == @frames and result.name == ""
  claim is_permutation(result.stones, @stones)
  claim every i in 1..result.stones.size { result.stones[i - 1] <= result.stones[i] }

  Design { ..self, stones: @stones.sorted(), name: "" }
}

pub fn Design.plan(self) -> Plan {
  plan_for(@tiers) else panic("a design's tiers don't fit together")
}

// A move names a stone by its index, so their order mustn't depend on how they were listed.
pub fn Design.start(self) -> Works { Works(@plan(), @frames, @essence().stones) }

pub fn Design.title(self) -> Text { title_for(@name) }

pub fn title_for(name: Str) -> Text {
  if name.is_blank() { "Untitled bridge" } else { name }
}
