// The dialog in which to choose a bridge.
import ./bridge { Bridge }
import ./curve { outline }
import ./layout { Layout }
import ./levels { Level, levels }
import ./panel { Panel }
import ./rating { Rating }
import ./scores { stars }
import ./screens
import ./session

pub view Picker(on.choose: Bridge, on.close) {
  <Panel title="Bridges" on.close={on.close()}>
    <ol>
      for index, level in levels {
        best = session.saved.value.best.get(level.slug)
        <li>
          <button
            class="plain"
            data-bridge={level.slug}
            aria-current={screens.screen is :game and session.bridge == :level(index)}
            on.click={on.choose(:level(index))}
          >
            <Thumbnail level={level} is_built={best is not none}/>
            <strong>"{index + 1}. {level.title}"</strong>
            <small>
              <Rating stars={best.map(moves => stars(moves, level.par)) else 0}/>
              if best is some(moves) { "best {moves}, par {level.par}" } else { "par {level.par}" }
            </small>
          </button>
        </li>
      }
    </ol>
  </Panel>
}

view Thumbnail(level: Level, is_built: Bool) {
  live layout = Layout(level.start().plan.value)
  live bounds = @layout.bounds

  <svg
    class="thumbnail"
    class.built={is_built}
    viewBox="{@bounds.x} {@bounds.y} {@bounds.width} {-@bounds.y}"
    preserveAspectRatio="xMidYMax meet"
    aria-hidden="true"
  >
    for id, spot in @layout.spots key id {
      (edge, top) = (spot.width / 2.0, spot.top - spot.spring)
      <g transform="translate({spot.x} {spot.spring})">
        if spot.curve is some(curve) {
          <polygon points={outline(spot.wall(curve))}/>
        } else {
          <path d="M{-edge} {top}H{edge}V{spot.floor - spot.spring}H{-edge}Z"/>
        }
      </g>
    }
  </svg>
}
