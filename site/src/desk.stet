// The design that's being drawn.
import storage
import ./design { Design }
import ./edits { new_design }
import ./forces { forces_in }
import ./link
import ./works { Works }

// It's saved as its link, so it's held to the same limits when it's read.
live saved = storage.slot("draft", "")

pub live has_draft = @saved.value != ""
pub live draft = if link.read(@saved.value) is :design(design) { design } else { new_design() }

pub live finished = Works.finished(@draft.plan())
pub live forces = forces_in(@finished)

pub fn open(design: Design) { @saved.set(link.write(design)) }
