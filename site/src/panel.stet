import icons { Icon }
import widgets/dialog
import ./desk
import ./words

// A wide dialog, with a heading and a button that closes it.
pub view Panel(title: Str, on.close, children: view()) {
  // It covers the office's bar, so it says why if the press that opened it had a number refused.
  var refusal = desk.unread

  <dialog.Dialog class="panel" aria-label={title} on.close={on.close()}>
    <header>
      <h2>{title}</h2>
      <button class="ghost icon" aria-label="Close" on.click={on.close()}>
        <Icon name={icons.x}/>
      </button>
    </header>
    if @refusal is some(flaw) { <p class="danger" role="alert">{words.refuse([flaw])}</p> }
    children()
  </dialog.Dialog>
}
