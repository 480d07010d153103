// The picture of the bridge, in layers from back to front.
import ./arrows { Arrows, Culprit, Letters }
import ./dragging
import ./festival { Bunting }
import ./mason { Mason }
import ./masonry { Ashlar, Masonry }
import ./preview
import ./scenery { Scenery }
import ./session
import ./targets { Carried, Pieces, Places }

// Below this scale the figures can't be read, so a narrow window scrolls instead.
pub const least_scale = 0.62

// A finger scrolls the picture unless it began on a piece. `touch-action` can't say that, since
// it's ignored on the shapes inside an <svg>.
pub view Board() {
  live bounds = session.layout.bounds

  <div class="board">
    <svg
      class="diagram"
      viewBox="{@bounds.x} {@bounds.y} {@bounds.width} {@bounds.height}"
      preserveAspectRatio="xMidYMax meet"
      role="group"
      aria-label="The bridge"
      style.min-width="{@bounds.width * least_scale}px"
      style.min-height="{@bounds.height * least_scale}px"
      on.pointermove={dragging.follow(event)}
      on.pointerup={dragging.drop(event)}
      on.touchmove={if dragging.has_grip { event.prevent_default() }}
      on.pointercancel={dragging.cancel()}
    >
      <defs><Ashlar/></defs>
      <Scenery middle={@bounds.x + @bounds.width / 2.0}/>
      <Masonry
        parts={session.works.plan.parts}
        layout={session.layout}
        stages={session.works.stages}
        collapse={session.collapse}
      />
      if session.outcome is :finished {
        <Bunting parts={session.works.plan.parts} layout={session.layout}/>
      }
      <Mason outcome={session.outcome}/>
      <Places/>
      <ForceLayer/>
      <Pieces/>
      <Carried/>
    </svg>
  </div>
}

view ForceLayer() {
  if session.collapse is some(collapse) {
    pier = collapse.first
    <Letters works={session.works} collapse={collapse} layout={session.layout}/>
    <Culprit
      name={session.works.plan.parts[pier].name}
      spot={session.layout.spots[pier]}
      push={preview.forces.pushes[pier]}
      resistance={preview.forces.resistance(pier)}
    />
  } else {
    <Arrows works={preview.works} forces={preview.forces} layout={session.layout}/>
  }
}
