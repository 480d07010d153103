// The drawing office, which has the draft's picture beside the fields that change it.
import ./arrows { Arrows, Overpowered }
import ./board { least_scale }
import ./controls { Controls }
import ./desk
import ./forces { overpowered_piers }
import ./layout { Layout }
import ./masonry { Ashlar, Masonry }
import ./scenery { Scenery }
import ./share { Share }
import ./status { OfficeBar }

pub view Office() {
  <main class="office">
    <Picture/>
    <section class="sheet">
      <h2>"The drawing office"</h2>
      <Share design={desk.draft}/>
      <Controls/>
    </section>
  </main>
  <OfficeBar/>
}

view Picture() {
  live layout = Layout(desk.finished.plan.value)
  live bounds = @layout.bounds

  // It ends where the game's picture has its yard.
  live height = @layout.yard.y - @bounds.y

  <div class="picture">
    <svg
      class="diagram"
      viewBox="{@bounds.x} {@bounds.y} {@bounds.width} {@height}"
      preserveAspectRatio="xMidYMax meet"
      role="img"
      aria-label="The finished bridge, without stones"
      style.min-width="{@bounds.width * least_scale}px"
      style.min-height="{@height * least_scale}px"
    >
      <defs><Ashlar/></defs>
      <Scenery middle={@bounds.x + @bounds.width / 2.0}/>
      <Masonry parts={desk.finished.plan.parts} layout={@layout} stages={desk.finished.stages}/>
      for pier in overpowered_piers(desk.finished) { <Overpowered spot={@layout.spots[pier]}/> }
      <Arrows works={desk.finished} forces={desk.forces} layout={@layout}/>
    </svg>
  </div>
}
