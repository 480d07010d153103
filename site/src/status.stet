// The bar under the picture, which says how things stand and has the buttons.
import icons { Icon }
import ./hand
import ./session
import ./words

pub view StatusBar() {
  <footer>
    <p class="count">
      <strong>{session.game.moves.with_noun("move", "moves")}</strong>
      <small>"par {session.level.par}"</small>
    </p>
    <div class="words">
      <p class="news" role="status"><News/></p>
    </div>
    <Buttons/>
  </footer>
}

view News() {
  if session.outcome is :fallen(pier) {
    "Pier {session.works.plan.parts[pier].name} gave way first."
  } else if session.outcome is :finished {
    "The bridge stands!"
  } else if hand.refusal is some(refusal) {
    <span class="danger">{refusal.message}</span>
  } else if hand.held is some(piece) {
    {words.where_to_put(piece)}
  } else {
    {words.next_step(session.works)}
  }
}

view Buttons() {
  <div class="buttons">
    <button
      disabled={not session.history.can_undo()}
      on.click={
        hand.let_go()
        session.take_back()
      }
    >
      <Icon name={icons.undo_2}/>"Undo"
    </button>
  </div>
}
