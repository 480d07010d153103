// The plan of a bridge says which piers and arches it will have, and what each one stands on.

pub type Weight = u8

// A part's position in its plan.
pub type PartId = Size

// An arch's thrust is this many quarters of the load that it carries.
pub table Shape | quarters: Int {
  pointed       | 1
  round         | 2
  flat          | 3
}

pub data Arch { shape: Shape, left: PartId, right: PartId }

// A pier or an arch. Columns count from the left and tiers from the ground, and a pier's span is 0.
// `base` is the part that a pier, or an arch's frame, stands on. It's none for the ground.
pub data Part {
  name: Text,
  tier: u8,
  column: u8,
  span: u8,
  weight: Weight,
  base: PartId?,
  arch: Arch?,
}

pub fn Part.is_pier(self) -> Bool { @arch is none }

pub fn Part.title(self) -> Text {
  if @is_pier() { "pier {@name}" } else { "arch {@name}" }
}

// The parts are listed from the ground up, so that each comes after all that supports it.
pub type Plan { pub readonly parts: List<Part> }
  claim every id in 0..@parts.size { is_well_placed(@parts, id) }

// Returns none if any part would have nothing to stand on.
pub fn Plan.checked(take parts: List<Part>) -> Plan? {
  for id in 0..parts.size {
    if not is_well_placed(parts, id) { return none }
  }

  Plan { parts }
}

// Only a pier ever stands on a pier.
pub fn Plan.pier_above(self, pier: PartId) -> PartId? {
  @parts.find_where(part => part.base == pier)
}

fn is_well_placed(parts: [Part], id: PartId) -> Bool {
  require id < parts.size

  floor = parts[id].base
  if floor is some(base) and base >= id { return false }
  arch = parts[id].arch else return true
  arch.left < arch.right < id
    and is_pier_on(parts, parts[arch.left], floor)
    and is_pier_on(parts, parts[arch.right], floor)
}

// An arch's piers stand on the same floor as its frame, or on the piers that hold that floor up.
fn is_pier_on(parts: [Part], pier: Part, floor: PartId?) -> Bool {
  if not pier.is_pier() { return false }
  if pier.base == floor { return true }
  below = parts.get(floor else return false)?.arch else return false
  pier.base == below.left or pier.base == below.right
}
