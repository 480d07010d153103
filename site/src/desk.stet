// The design that's being drawn, and the edits made to it so far.
import storage
import extra/undo
import ./design { Design }
import ./edits { Edit, edited, new_design }
import ./forces { forces_in }
import ./link
import ./listing
import ./reasons
import ./works { Works }

// It's saved as its link, so it's held to the same limits when it's read.
live draft_link = storage.slot("draft", "", on.outside_change: follow_other_tab())

pub live has_draft = @draft_link.value != ""
pub live draft = if link.read(@draft_link.value) is :design(design) { design } else { new_design() }

pub live finished = Works.finished(@draft.plan())
pub live forces = forces_in(@finished)

// The key of the bridge that the draft continues. Only in storage is none written as "".
live continued_slot = storage.slot("continues", "")
live continued: Text? = if @continued_slot.value == "" { none } else { @continued_slot.value }

// What the draft will be once the number that's being typed is entered. Pressing Play enters it,
// and by then it's too late for a warning.
var foreseen: Design? = none

// The key of the listed bridge that Play would replace.
pub live replaced = listing.replaced_key(@continued, @foreseen else @draft)

// The present name of another listed bridge, which Play would give the draft's.
pub live renamed = listing.lost_name(@continued, @foreseen else @draft)

// Each draft gets an id as it's begun, so that Undo can tell an edit from a change of draft.
data Snapshot { design: Design, draft_id: Int }
var draft_id = 0
var drafts_begun = 0

pub var history = undo.History<Snapshot>.new()

// A name is saved at each key, but is undone all at once.
var is_naming = false

// Taking another design is a step like any other, so Undo brings the old draft back.
pub fn begin(design: Design) {
  if @has_draft and design != @draft { @history.record(snapshot()) }
  @drafts_begun += 1
  restore(Snapshot { design, draft_id: @drafts_begun })
}

// If this design is the draft already, its earlier edits go on counting as the same draft's.
pub fn revise(design: Design) {
  if design == @draft { resume() } else { begin(design) }
  continue_from(link.key_for(design))
}

// Opens the draft as this tab has it. That's saved, since storage may hold no draft yet, or one
// that can't be read, or one that this tab hasn't heard of.
pub fn resume() { save(@draft) }

// Lists the draft for Play. Only a bridge that the office has warned of can go or be renamed,
// whatever another tab has saved since. So if a rename is news, this returns false instead.
pub fn list_draft() -> Bool {
  (warned_replaced, warned_renamed) = (copy @replaced, copy @renamed)
  listing.read_again()
  if @renamed is not none and @renamed != warned_renamed { return false }
  listing.add_version(warned_replaced, @draft)
  continue_from(link.key_for(@draft))
  true
}

fn continue_from(key: Str?) { @continued_slot.set(key else "") }

pub fn enter_number(change: Edit) {
  next = edited(@draft, change) catch flaw { return reasons.refuse_number(flaw) }
  step_to(next, is_rename: false)
}

pub fn apply(change: Edit) {
  next = edited(@draft, change) catch flaw { return reasons.refuse_edit(flaw) }
  step_to(next, is_rename: change is :rename(_))
}

fn step_to(next: Design, is_rename: Bool) {
  if next == @draft { return }
  if not (@is_naming and is_rename) { @history.record(snapshot()) }
  save(next)
  @is_naming = is_rename
}

// It's given none for text that isn't a number. That leaves the draft alone, as a refused edit
// does.
pub fn foresee(change: Edit?) {
  @foreseen = none
  @foreseen = edited(@draft, change else return) catch _ { return }
}

pub fn take_back() {
  var step = snapshot()
  @history.undo(edit step)
  restore(step)
}

pub fn replay() {
  var step = snapshot()
  @history.redo(edit step)
  restore(step)
}

fn snapshot() -> Snapshot { Snapshot { design: @draft, draft_id: @draft_id } }

fn restore(step: Snapshot) {
  if step.draft_id != @draft_id { continue_from(none) }
  @draft_id = step.draft_id
  save(step.design)
}

fn save(design: Design) {
  @draft_link.set(link.write(design))
  end_entry()
}

// Otherwise Undo here would erase what was drawn there.
fn follow_other_tab() {
  @history.clear()
  end_entry()
}

// What was being typed, and what was refused, belong to the draft as it was.
fn end_entry() {
  (@is_naming, @foreseen) = (false, none)
  reasons.expire()
}
