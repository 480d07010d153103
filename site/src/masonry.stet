// The stonework: piers, arches, and the dotted outlines of those that are still to be built.
import ./blocks { Block, Tumble, fall_delay }
import ./collapse { Collapse, Fall, fall_of }
import ./curve { Curve, Point, outline }
import ./layout { Layout, Spot, spring_inset }
import ./plan { Part, PartId }
import ./stage { Stage }
import ./timber { Frame, Hoist }

// Neighboring walls overlap above a pier, so they all go behind the arches.
pub view Masonry(parts: [Part], layout: Layout, stages: [Stage], collapse: Collapse? = none) {
  for id, spot in layout.spots key id {
    if spot.curve is some(curve) and stages[id] is :standing {
      <Placed spot={spot} fall={fall_of(collapse, id)}><Wall spot={spot} curve={curve}/></Placed>
    } else if is_built_on(parts, stages, id) {
      <Placed spot={spot} fall={fall_of(collapse, id)}><Core spot={spot}/></Placed>
    }
  }
  for id, spot in layout.spots key id {
    fall = fall_of(collapse, id)
    tumble = fall.map(it => Tumble { fall: it, ground: -spot.spring })
    <Placed spot={spot} fall={fall}>
      if stages[id] is :unbuilt {
        if collapse is none { <Outline spot={spot}/> }
      } else if spot.curve is some(curve) {
        <Arch spot={spot} curve={curve} stage={stages[id]} tumble={tumble}/>
      } else {
        <Pier spot={spot} tumble={tumble}/>
      }
    </Placed>
  }
}

fn is_built_on(parts: [Part], stages: [Stage], base: PartId) -> Bool {
  for id, part in parts {
    if part.base == base and stages[id] is not :unbuilt { return true }
  }

  false
}

view Placed(spot: Spot, fall: Fall?, children: view()) {
  <g
    transform="translate({spot.x} {spot.spring})"
    class.falling={fall is not none}
    style.--fall-delay="{fall_delay(fall?.wave else 0)}s"
  >
    children()
  </g>
}

view Outline(spot: Spot) {
  points = if spot.curve is some(curve) {
    curve.trace(-1.0, 1.0, 0.0) + curve.trace(1.0, -1.0, curve.thickness)
  } else {
    slab(0.0, spot.floor - spot.spring, spot.width, spot.width)
  }

  <polygon class="outline" points={outline(points)}/>
}

view Pier(spot: Spot, tumble: Tumble?) {
  <g class="pier">
    for i, points in courses(spot) key i { <Block points={points} order={i} tumble={tumble}/> }
  </g>
}

// A pier's blocks from the bottom up: a plinth, a shaft of four, and a cap for the arches to sit
// on.
fn courses(spot: Spot) -> List<List<Point>> {
  (height, width) = (spot.floor - spot.spring, spot.width)
  course = (height - 20.0) / 4.0
  var blocks: List<List<Point>> = [slab(height - 10.0, 10.0, width + 8.0, width + 12.0)]
  for i in reverse 0..4 {
    blocks.push(slab(10.0 + F64(i) * course, course, width, width))
  }

  blocks.push(slab(0.0, 10.0, max(width + 10.0, 2.0 * spring_inset + 6.0), width + 4.0))
  blocks
}

fn slab(y: F64, height: F64, top_width: F64, bottom_width: F64) -> List<Point> {
  [
    Point { x: -top_width / 2.0, y },
    Point { x: top_width / 2.0, y },
    Point { x: bottom_width / 2.0, y: y + height },
    Point { x: -bottom_width / 2.0, y: y + height },
  ]
}

view Arch(spot: Spot, curve: Curve, stage: Stage, tumble: Tumble?) {
  live wedges = curve.wedges()
  live middle = @wedges.size / 2
  live moves_to_key = if stage is :framed(moves) { Int(moves) } else { 0 }
  live lift = if @moves_to_key == 0 or tumble is not none { 0 } else { 14 + 10 * @moves_to_key }

  <g class="arch" class.free={stage is :standing}>
    <Frame curve={curve} legs={spot.floor - spot.spring} is_struck={stage is :standing}/>
    if @moves_to_key > 0 { <Hoist curve={curve} moves={@moves_to_key}/> }
    for i, points in curve.seats() key i { <Block points={points} order={0} tumble={tumble}/> }
    for i, points in @wedges key i {
      if i != @middle {
        <Block points={points} order={5 - 5 * (i - @middle).abs() / @middle} tumble={tumble}/>
      }
    }
    <g class="keystone" class.hanging={@lift > 0} style.translate="0 {-@lift}px">
      <Block points={@wedges[@middle]} order={0} tumble={tumble}/>
    </g>
  </g>
}

view Wall(spot: Spot, curve: Curve) {
  edge = spot.width / 2.0 + spring_inset
  top = spot.top - spot.spring

  <g class="wall">
    <polygon fill="url(#ashlar)" points={outline(spot.wall(curve))}/>
    <rect class="deck" x={-edge - 5.0} y={top} width={2.0 * edge + 10.0} height="7"/>
    <path class="shade" d="M{-edge - 5.0} {top}H{edge + 5.0}m0 7H{-edge - 5.0}"/>
  </g>
}

// The wall between a pier and the one above it, which shows if the arches beside it fall.
view Core(spot: Spot) {
  <path
    class="wall"
    fill="url(#ashlar)"
    d="M{-spring_inset} 0V{spot.top - spot.spring}H{spring_inset}V0Z"
  />
}

// The pattern of the walls.
pub view Ashlar() {
  <pattern id="ashlar" width="60" height="26" patternUnits="userSpaceOnUse">
    <rect class="face" width="60" height="26"/>
    <path class="weathered" d="M0 0h30v13H0zM45 13h15v13H45zM0 13h15v13H0z"/>
    <path class="joints" d="M0 .5h60M0 13h60M.5 0v13M30 0v13M15 13v13M45 13v13"/>
  </pattern>
}
