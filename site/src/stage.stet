// How far each part of a bridge has got.
import ./plan { Arch, Part, Plan }

// Only an arch is ever framed, and it counts the moves until its keystone drops.
pub type Stage = unbuilt | framed(moves_to_key: u8) | standing

// Returns the part's arch if it's free of its frame, which is when it bears on its piers.
pub fn free_arch(part: Part, stage: Stage) -> Arch? {
  if stage is :standing { part.arch } else { none }
}

// A part needs its base, and an arch needs both of its piers too, even while it's on a frame.
pub spec fn is_held_up(part: Part, stages: [Stage]) -> Bool {
  (if part.base is some(base) { stages[base] is :standing })
    and (if part.arch is some(arch) {
      stages[arch.left] is :standing and stages[arch.right] is :standing
    })
}

// Whether all that a part rests on is standing.
pub fn has_footing(part: Part, stages: [Stage], stage: Stage) -> Bool {
  claim result
    == (stage is :unbuilt
      or (is_held_up(part, stages) and (part.arch is not none or stage is :standing)))

  if stage is :unbuilt { return true }
  if part.base is some(base) and stages[base] is not :standing { return false }
  arch = part.arch else return stage is :standing
  stages[arch.left] is :standing and stages[arch.right] is :standing
}

// Nothing is built on thin air.
pub spec fn is_supported(plan: Plan, stages: [Stage]) -> Bool {
  stages.size == plan.parts.size
    and every id in 0..stages.size { has_footing(plan.parts[id], stages, stages[id]) }
}
