// The rules, with a small bridge that's drawn by the same code as the game's.
import widgets/shortcuts
import ./arrows { Arrows }
import ./commands { keyboard }
import ./forces { forces_in }
import ./layout { Layout }
import ./levels { levels }
import ./masonry { Masonry }
import ./panel { Panel }
import ./reasons { RepeatedReason }
import ./works { Works }

pub view Help(on.close) {
  <Panel title="How to play" on.close={on.close()}>
    <RepeatedReason/>
    <div class="rules"><Sample/><Legend/><Rules/></div>
    <h3>"Keys"</h3>
    <shortcuts.Sheet class="keys" commands={keyboard}/>
  </Panel>
}

view Legend() {
  <section>
    <h3>"Reading the picture"</h3>
    <p>
      <b class="thrust">"Orange arrows"</b>
      " are thrust. A free arch pushes outward on both of its piers. "
      "A dashed arrow is still held back by a frame, and a bent one comes from the pier above."
    </p>
    <p>
      <b class="weight">"Blue arrows"</b>
      " are weight. All of it reaches the ground, through piers or frames."
    </p>
    <p>
      <b>"A tag"</b>
      " such as B 6/7 says that pier B has an unbalanced thrust of 6, and can resist 7. "
      "At 8 it would give way."
    </p>
  </section>
}

view Rules() {
  <section>
    <h3>"Moves"</h3>
    <p>
      "Free every arch in as few moves as you can. A move carries one frame or one stone, "
      "or waits. Drag the piece, or press it and then its new place."
    </p>
    <p>
      "An arch is built as soon as it has a frame. A narrow arch's keystone drops at once, "
      "and a wider one's after one or two more moves. Then the frame can come out."
    </p>
  </section>
  <section>
    <h3>"Forces"</h3>
    <p>
      "A pointed arch pushes with ¼ of its load, a round one with ½ and a flat one with ¾, "
      "rounded up. Each pier gets half of that load."
    </p>
    <p>
      "A pier resists half of its own load, rounded down. It hands both load and thrust to "
      "whatever it stands on. Piers are judged once a piece has been put down."
    </p>
  </section>
  <section>
    <h3>"Your own bridges"</h3>
    <p>
      "Open Bridges to draw a new design, or to edit a copy of any bridge. The page works out its "
      "par, and its link lets anyone play it."
    </p>
  </section>
}

view Sample() {
  live works = half_built() else panic("the sample's moves were refused")
  live layout = Layout(@works.plan.value)

  <svg
    class="diagram"
    viewBox="-60 -175 360 215"
    role="img"
    aria-label="A free arch, beside one that's still on its frame"
  >
    <Masonry parts={@works.plan.parts} layout={@layout} stages={@works.stages}/>
    <Arrows works={@works} forces={forces_in(@works)} layout={@layout}/>
  </svg>
}

// The first bridge's two arches come after its three piers.
fn half_built() -> Works? {
  framed = try levels[0].start().after(:carry(:frame(:yard), :at(3)))
  framed.after(:carry(:frame(:at(3)), :at(4)))
}
