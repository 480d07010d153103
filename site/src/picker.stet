// The dialog in which to choose a bridge.
import icons { Icon }
import widgets/dialog
import ./bridge { Bridge }
import ./checker { verdict_for }
import ./curve { outline }
import ./design { Design }
import ./desk
import ./edits { new_design }
import ./layout { Layout }
import ./levels { levels }
import ./listing
import ./panel { Panel }
import ./rating { Rating }
import ./reasons { RepeatedReason }
import ./scoreboard
import ./scores { stars }
import ./screens
import ./session
import ./words { verdict_label }

pub view Picker(on.choose: Bridge, on.draw: Design, on.resume, on.close) {
  <Panel title="Bridges" on.close={on.close()}>
    <RepeatedReason/>
    <div class="row office">
      <button on.click={on.draw(new_design())}>
        <Icon name={icons.drafting_compass}/>"New design"
      </button>
      if desk.has_draft {
        <button on.click={on.resume()}>"Back to your draft"</button>
      }
    </div>
    <ol>
      for index in 0..levels.size {
        <Tile bridge={:level(index)} on.choose={on.choose(value)} on.draw={on.draw(value)}/>
      }
    </ol>
    <h3>"Your bridges"</h3>
    <ol class="own" tabindex="-1">
      for design in listing.designs key Bridge.drawn(design).key() {
        <Tile bridge={:drawn(design)} on.choose={on.choose(value)} on.draw={on.draw(value)}/>
      }
    </ol>
    if listing.designs.is_empty() {
      <p class="muted">"A design is listed here once you've played it, or opened its link."</p>
    }
  </Panel>
}

view Tile(bridge: Bridge, on.choose: Bridge, on.draw: Design) {
  live best = scoreboard.best_on(bridge)
  live verdict = verdict_for(bridge)

  <li>
    <button
      class="plain tile"
      data-bridge={bridge.key()}
      aria-current={screens.screen is :game and session.bridge.key() == bridge.key()}
      on.click={on.choose(bridge)}
    >
      <Thumbnail bridge={bridge} is_built={@best is not none}/>
      <strong dir="auto">{bridge.title()}</strong>
      <small>
        if @verdict is some(:par(par)) {
          <Rating stars={@best.map(moves => stars(moves, par)) else 0}/>
        }
        if @best is some(moves) {
          "best {moves}, {verdict_label(@verdict)}"
        } else {
          {verdict_label(@verdict)}
        }
      </small>
    </button>
    <div class="corner">
      <button
        class="icon small"
        aria-label="Edit a copy of {bridge.title()}"
        data-tip="Edit a copy"
        on.click={on.draw(bridge.design())}
      >
        <Icon name={icons.pencil}/>
      </button>
      if bridge is :drawn(_) {
        <button
          class="icon small"
          aria-label="Remove {bridge.title()}"
          data-tip="Remove"
          on.click={offer_to_remove(bridge)}
        >
          <Icon name={icons.trash_2}/>
        </button>
      }
    </div>
  </li>
}

action offer_to_remove(bridge: Bridge) {
  skip if running

  is_sure = await dialog.confirm(
    "Remove {bridge.title()}?",
    detail: "Its moves and its best score go too.",
    accept: "Remove",
    is_destructive: true,
  )
  if is_sure { screens.remove(bridge) }
}

view Thumbnail(bridge: Bridge, is_built: Bool) {
  live layout = Layout(bridge.start().plan.value)
  live bounds = @layout.bounds

  <svg
    class="thumbnail"
    class.built={is_built}
    viewBox="{@bounds.x} {@bounds.y} {@bounds.width} {-@bounds.y}"
    preserveAspectRatio="xMidYMax meet"
    aria-hidden="true"
  >
    for id, spot in @layout.spots key id {
      (edge, top) = (spot.width / 2.0, spot.top - spot.spring)
      <g transform="translate({spot.x} {spot.spring})">
        if spot.curve is some(curve) {
          <polygon points={outline(spot.wall(curve))}/>
        } else {
          <path d="M{-edge} {top}H{edge}V{spot.floor - spot.spring}H{-edge}Z"/>
        }
      </g>
    }
  </svg>
}
