// The bar under the picture, which says how things stand and has the buttons.
import icons { Icon }
import ./hand
import ./levels { levels }
import ./preview
import ./rating { Rating }
import ./scores { stars }
import ./session
import ./words

pub view StatusBar() {
  <footer>
    <p class="count">
      <strong>{session.game.moves.with_noun("move", "moves")}</strong>
      <small>"par {session.level.par}"</small>
    </p>
    <div class="words">
      <p class="news" role="status"><News/></p>
      <p class="detail" aria-live="polite"><Detail/></p>
    </div>
    <Buttons/>
  </footer>
}

view News() {
  if session.collapse is some(collapse) {
    <span class="danger">{words.blame(session.works, collapse)}</span>
  } else if session.outcome is :finished {
    "The bridge stands! " <Rating stars={stars(session.game.moves, session.level.par)}/>
  } else if hand.refusal is some(refusal) {
    <span class="danger">{refusal.message}</span>
  } else if hand.held is some(piece) {
    {words.where_to_put(piece)}
  } else {
    {words.next_step(session.works)}
  }
}

view Detail() {
  if session.collapse is some(collapse) {
    {words.aftermath(session.works, collapse)}
  } else if session.outcome is :finished {
    {words.verdict(session.game.moves, session.level.par)}
  } else if words.warning(preview.works, preview.forces) is some(warning) {
    <strong class="danger">{warning}</strong>
  } else if hand.aim is some(:at(id)) {
    if preview.foreseen is not none { "Afterward: " }
    {words.explain(preview.works, preview.forces, id)}
  } else {
    "Each pier's tag shows its unbalanced thrust, out of the most that it can resist."
  }
}

view Buttons() {
  <div class="buttons">
    <button
      disabled={not session.history.can_undo()}
      on.click={
        hand.let_go()
        session.take_back()
      }
    >
      <Icon name={icons.undo_2}/>"Undo"
    </button>
    if session.outcome is :finished and session.level_index + 1 < levels.size {
      <button class="primary" autofocus on.click={hand.go_to_level(session.level_index + 1)}>
        "Next bridge"
      </button>
    }
  </div>
}
