// Why the office refused a number or an edit, and how long that's shown.
//
// A reason shows in the bar until the draft is next changed, or the office is next opened. But
// pressing a button also enters the number that's being typed, so that number can be refused just
// before the button acts. Such a reason is unread until another press or key begins. While it's
// unread nothing takes it away, Play waits for it, and a dialog that covers the bar repeats it.
import ./design { Flaw }
import ./words

// There are two if one press has both entered a number and asked for an edit.
pub var shown = List<Flaw>()

var unread: Flaw? = none

pub fn refuse_number(flaw: Flaw) { (@shown, @unread) = ([flaw], flaw) }

pub fn refuse_edit(flaw: Flaw) {
  expire()
  if not @shown.has(flaw) { @shown.push(flaw) }
}

// Takes away the reasons that have been read. An unread one stays until the next time.
pub fn expire() {
  @shown = if @unread.take() is some(flaw) { [flaw] } else { [] }
}

// Whether Play has to stay in the office for a reason to be read. It only has to once.
pub fn holds_back_play() -> Bool { @unread.take() is not none }

// The page's outermost element, which hears each press and key before a button acts on it.
pub view PressWatcher(children: view(), ...div) {
  <div on.pointerdown={@unread = none} on.keydown={if not event.repeat { @unread = none }} ...>
    children()
  </div>
}

// For a dialog that covers the bar. It keeps the reason that was unread when the dialog opened.
pub view RepeatedReason() {
  var reason = @unread

  if @reason is some(flaw) { <p class="danger" role="alert">{words.refuse([flaw])}</p> }
}
