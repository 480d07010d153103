// Turns a short description of a bridge, one tier at a time, into its plan.
import ./plan { Arch, Part, PartId, Plan, Shape, Weight }

// An arch weighs this much for each column that it spans.
const weight_per_column: Weight = 12

pub data Bay { shape: Shape, span: u8 }

// `piers` has the weight of each pier, and there's a bay between each two.
pub data Tier { first_column: u8 = 0, piers: List<Weight>, bays: List<Bay> }
  where piers.size == bays.size + 1

pub fn pointed(span: u8) -> Bay { Bay { shape: :pointed, span } }
pub fn round(span: u8) -> Bay { Bay { shape: :round, span } }
pub fn flat(span: u8) -> Bay { Bay { shape: :flat, span } }

// Returns none unless every upper bay lies within one bay of the tier below.
pub fn plan_for(tiers: [Tier]) -> Plan? {
  var parts = List<Part>()
  for index, tier in tiers {
    first_pier = parts.size
    var column = tier.first_column
    for i, weight in tier.piers {
      parts.push(try next_pier(parts, u8(index), column, weight))
      if tier.bays.get(i) is some(bay) { column += bay.span }
    }

    for i, bay in tier.bays { parts.push(try arch_from(parts, first_pier + i, bay)) }
  }

  Plan.checked(parts)
}

// Piers are lettered from left to right, starting with the lowest tier.
fn next_pier(parts: [Part], tier: u8, column: u8, weight: Weight) -> Part? {
  letter = Char('A' + u8(parts.count(part => part.is_pier())))
  base: PartId? = if tier == 0 { none } else { try part_covering(parts, tier - 1, column, 0) }
  Part { name: "{letter}", tier, column, span: 0, weight, base, arch: none }
}

fn arch_from(parts: [Part], left: PartId, bay: Bay) -> Part? {
  (tier, column) = (parts[left].tier, parts[left].column)
  Part {
    name: parts[left].name + parts[left + 1].name,
    tier,
    column,
    span: bay.span,
    weight: weight_per_column * bay.span,
    base: if tier == 0 { none } else { try part_covering(parts, tier - 1, column, bay.span) },
    arch: Arch { shape: bay.shape, left, right: left + 1 },
  }
}

// A tier's piers come before its arches, so a pier is found ahead of the arches that meet on it.
fn part_covering(parts: [Part], tier: u8, column: u8, span: u8) -> PartId? {
  parts.find_where(part => {
    part.tier == tier and part.column <= column and column + span <= part.column + part.span
  })
}
