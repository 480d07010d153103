// The design that's being drawn, and the edits made to it so far.
import storage
import extra/undo
import ./design { Design, Flaw }
import ./edits { Edit, edited, new_design }
import ./forces { forces_in }
import ./link
import ./works { Works }

// It's saved as its link, so it's held to the same limits when it's read.
live saved = storage.slot("draft", "", on.outside_change: follow_other_tab())

pub live has_draft = @saved.value != ""
pub live draft = if link.read(@saved.value) is :design(design) { design } else { new_design() }

pub live finished = Works.finished(@draft.plan())
pub live forces = forces_in(@finished)

pub var history = undo.History<Design>.new()

// Why the last edit did nothing.
pub var refusal: Flaw? = none

// A name is saved at each key, but is undone all at once.
var is_naming = false

// Taking another design is a step like any other, so Undo brings the old draft back.
pub fn open(design: Design) {
  if @has_draft and design != @draft { @history.record(@draft) }
  save(design)
}

pub fn apply(change: Edit) {
  next = edited(@draft, change) catch flaw {
    @refusal = flaw
    return
  }

  if next == @draft { return }
  if not (@is_naming and change is :rename(_)) { @history.record(@draft) }
  save(next)
  @is_naming = change is :rename(_)
}

pub fn take_back() {
  var design = copy @draft
  @history.undo(edit design)
  save(design)
}

pub fn replay() {
  var design = copy @draft
  @history.redo(edit design)
  save(design)
}

fn save(design: Design) {
  @saved.set(link.write(design))
  (@refusal, @is_naming) = (none, false)
}

// Otherwise Undo here would erase what was drawn there.
fn follow_other_tab() {
  @history.clear()
  (@refusal, @is_naming) = (none, false)
}
