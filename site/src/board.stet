// The picture of the bridge, in layers from back to front.
import ./arrows { Arrows }
import ./masonry { Ashlar, Masonry }
import ./preview
import ./scenery { Scenery }
import ./session
import ./targets { Pieces, Places }

// Below this scale the figures can't be read, so a narrow window scrolls instead.
const least_scale = 0.62

pub view Board() {
  live bounds = session.layout.bounds

  <div class="board">
    <svg
      viewBox="{@bounds.x} {@bounds.y} {@bounds.width} {@bounds.height}"
      preserveAspectRatio="xMidYMax meet"
      role="group"
      aria-label="The bridge"
      style.min-width="{@bounds.width * least_scale}px"
      style.min-height="{@bounds.height * least_scale}px"
    >
      <defs><Ashlar/></defs>
      <Scenery middle={@bounds.x + @bounds.width / 2.0}/>
      <Masonry layout={session.layout} stages={session.works.stages}/>
      <Places/>
      <Arrows works={preview.works} forces={preview.forces} layout={session.layout}/>
      <Pieces/>
    </svg>
  </div>
}
