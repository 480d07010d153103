// The bars at the foot of the game and of the office. Each says how things stand, and has the
// buttons.
import icons { Icon }
import ./bridge { Bridge }
import ./checker { verdict_for }
import ./commands { Command, is_available, perform }
import ./design { title_for }
import ./desk
import ./hand
import ./hints
import ./preview
import ./rating { Rating }
import ./reasons
import ./scores { stars }
import ./screens
import ./session
import ./words

pub view GameBar() {
  <footer>
    <p class="count">
      <strong>{session.game.moves.size.with_noun("move", "moves")}</strong>
      <small>{words.verdict_label(session.verdict)}</small>
    </p>
    <div class="words">
      <p class="news" role="status"><News/></p>
      <p class="detail" aria-live="polite"><Detail/></p>
    </div>
    <Buttons/>
  </footer>
}

pub view OfficeBar() {
  live assessment = words.assess(desk.finished)

  <footer class="office">
    <p class="count" role="status">
      <span>"Verdict"</span>
      <small>{words.verdict_label(verdict_for(:drawn(desk.draft)))}</small>
    </p>
    <div class="words">
      <p class="news" role="status" data-room={@assessment}>
        if not reasons.shown.is_empty() {
          <span class="danger">{words.refuse(reasons.shown)}</span>
        } else {
          <span>{@assessment}</span>
        }
      </p>
      <p class="warning" role="status">
        if desk.replaced is not none {
          "Play replaces "
          <bdi>{desk.draft.title()}</bdi>
          " in your bridges. Rename it to keep both."
        }
      </p>
      <p class="warning" role="status">
        if desk.renamed is some(name) {
          "Play renames "
          <bdi>{title_for(name)}</bdi>
          " to "
          <bdi>{desk.draft.title()}</bdi>
          " in your bridges."
        }
      </p>
    </div>
    <div class="buttons">
      <CommandButton command={:undo}><Icon name={icons.undo_2}/></CommandButton>
      <CommandButton command={:redo}><Icon name={icons.redo_2}/></CommandButton>
      <button class="primary" on.click={screens.play_draft()}>"Play"</button>
    </div>
  </footer>
}

view News() {
  if session.collapse is some(collapse) {
    <span class="danger">{words.blame(session.works, collapse)}</span>
  } else if session.outcome is :finished {
    "The bridge stands! "
    if session.verdict is some(:par(par)) { <Rating stars={stars(session.game.moves.size, par)}/> }
  } else if hand.refusal is some(refusal) {
    <span class="danger">{refusal.message}</span>
  } else if hints.hint is some(hint) {
    {words.advise(session.works, hint, session.verdict)}
  } else if hand.held is some(piece) {
    {words.where_to_put(piece)}
  } else {
    {words.next_step(session.works)}
  }
}

view Detail() {
  if session.collapse is some(collapse) {
    {words.aftermath(session.works, collapse)}
  } else if session.outcome is :finished {
    {words.appraise(session.game.moves.size, session.verdict)}
  } else if words.warning(preview.works, preview.forces) is some(warning) {
    <strong class="danger">{warning}</strong>
  } else if hand.aim is some(:at(id)) {
    if preview.foreseen is not none { "Afterward: " }
    {words.explain(preview.works, preview.forces, id)}
  } else {
    "Each pier's tag shows its unbalanced thrust, out of the most that it can resist."
  }
}

view Buttons() {
  live is_finished = session.outcome is :finished

  <div class="buttons">
    if not @is_finished {
      <CommandButton command={:wait}><Icon name={icons.hourglass}/>"Wait"</CommandButton>
      <CommandButton command={:hint}><Icon name={icons.lightbulb}/>"Hint"</CommandButton>
    }
    <CommandButton command={:undo} is_urged={session.outcome is :fallen(_)}>
      <Icon name={icons.undo_2}/>
    </CommandButton>
    <CommandButton command={:redo}><Icon name={icons.redo_2}/></CommandButton>
    <CommandButton command={:start_over}><Icon name={icons.rotate_ccw}/></CommandButton>
    if @is_finished and session.bridge.next() is some(next) { <NextButton next={next}/> }
  </div>
}

// This takes the focus while the key that made the last move may still be down.
view NextButton(next: Bridge) {
  <button
    class="primary"
    autofocus
    on.click={screens.play(next)}
    on.keydown={if event.repeat and event.key is " " | "Enter" { event.prevent_default() }}
  >
    "Next bridge"
  </button>
}

view CommandButton(command: Command, is_urged: Bool = false, children: view()) {
  <button
    class.primary={is_urged}
    aria-label={command.label}
    data-tip={command.label}
    data-tip-keys={command.keys.upper_ascii()}
    disabled={not is_available(command)}
    on.click={perform(command)}
  >
    children()
  </button>
}
