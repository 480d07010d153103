// Draws the forces: orange for thrust, blue for weight, and a gauge on each pier.
import ./collapse { Collapse }
import ./curve { Curve, outline }
import ./forces { Forces }
import ./layout { Layout, Spot }
import ./plan { Part }
import ./thrust { thrust }
import ./works { Works }

pub view Arrows(works: Works, forces: Forces, layout: Layout) {
  for id, part in works.plan.parts key id {
    (spot, load, stage) = (layout.spots[id], forces.loads[id], works.stages[id])
    <g
      class="forces"
      data-part={part.name}
      transform="translate({spot.x} {spot.spring})"
      aria-hidden="true"
    >
      if stage is :unbuilt {
        <Forecast part={part}/>
      } else if part.arch is some(arch) and spot.curve is some(curve) {
        <Thrusts
          spot={spot}
          force={thrust(arch.shape, load)}
          passed_on={forces.pushes[id]}
          is_held_back={stage is :framed(_)}
        />
        if stage is :standing { <Flow curve={curve}/> } else { <Load spot={spot} load={load}/> }
      } else {
        <Load spot={spot} load={load}/>
        if works.plan.pier_above(id) is some(above) and forces.pushes[above] != 0 {
          <HandedDown spot={spot} push={forces.pushes[above]}/>
        }
        <Gauge name={part.name} push={forces.pushes[id]} resistance={forces.resistance(id)}/>
      }
    </g>
  }
}

view Forecast(part: Part) {
  if part.arch is some(arch) {
    <text class="forecast" y="17">"← {thrust(arch.shape, part.weight)} →"</text>
  } else {
    <text class="forecast" y="34">{part.name}</text>
    <text class="forecast weight" y="52">"↓{part.weight}"</text>
  }
}

// `passed_on` is the push from a pier on the arch's crown, which adds to the thrust on one side.
view Thrusts(spot: Spot, force: Int, passed_on: Int, is_held_back: Bool) {
  for side in [-1, 1] {
    total = force + max(side * passed_on, 0)
    tip = F64(side) * (spot.width / 2.0 - 2.0)
    neck = tip - F64(side) * 12.0
    tail = tip - F64(side) * min(26.0 + 2.2 * F64(total), spot.width / 2.0 - 4.0)
    <g class="thrust" class.held-back={is_held_back}>
      <path d="M{tip} 17L{neck} 4V9H{tail}V25H{neck}V30Z"/>
      <text x={(neck + tail) / 2.0 + F64(side)} y="17">"{total}"</text>
    </g>
  }
}

// The push from the pier above comes down through the wall and turns aside, so that its figure is
// clear of any stones on this pier.
view HandedDown(spot: Spot, push: Int) {
  side = if push < 0 { -1.0 } else { 1.0 }
  (back, front, neck, tip) = (-4.0 * side, 4.0 * side, 47.0 * side, 59.0 * side)
  top = spot.top - spot.spring + 4.0

  <g class="thrust handed-down">
    <path d="M{tip} -15L{neck} -28V-23H{front}V{top}H{back}V-7H{neck}V-2Z"/>
    <text x={38.0 * side} y="-15">"{push.abs()}"</text>
  </g>
}

// Dashes that run from the keystone down to each pier.
view Flow(curve: Curve) {
  for side in [-1, 1] {
    <polyline class="stream" points={outline(curve.trace(0.0, F64(side), curve.thickness / 2.0))}/>
  }
}

// On the ground, the arrow goes into the earth.
view Load(spot: Spot, load: Int) {
  top = spot.floor - spot.spring + if spot.floor == 0.0 { 4.0 } else { -27.0 }
  half = min(9.0 + F64(load) / 14.0, 20.0)

  <g class="load" class.grounded={spot.floor == 0.0} transform="translate(0 {top})">
    <path d="M{-half} 0H{half}V17h5L0 30L{-half - 5.0} 17h5Z"/>
    <text y="11">"{load}"</text>
  </g>
}

type Strain = easy | near | over

fn strain(push: Int, resistance: Int) -> Strain {
  if push.abs() > resistance {
    :over
  } else if 4 * push.abs() > 3 * resistance {
    :near
  } else {
    :easy
  }
}

// A pier's unbalanced thrust, out of the most that it can resist. It points the way that it's
// pushed.
pub view Gauge(name: Str, push: Int, resistance: Int) {
  reading = "{push.abs()}/{resistance}"
  half = 13.0 + 4.2 * F64(reading.size)
  (left, right) = (if push < 0 { 11 } else { 0 }, if push > 0 { 11 } else { 0 })

  <g class="gauge strain-{strain(push, resistance).name}" transform="translate(0 44)">
    <path d="M{-half} -11H{half}l{right} 11l{-right} 11H{-half}l{-left} -11Z"/>
    <text><tspan class="letter">"{name} "</tspan>{reading}</text>
  </g>
}

// After a collapse, this marks where the first pier to give way stood.
pub view Culprit(name: Str, spot: Spot, push: Int, resistance: Int) {
  <g class="culprit" transform="translate({spot.x} {spot.spring})" aria-hidden="true">
    <rect x={-spot.width / 2.0} width={spot.width} height={spot.floor - spot.spring}/>
    <text class="forecast" y="-14">"gave way first"</text>
    <Gauge name={name} push={push} resistance={resistance}/>
  </g>
}

// Marks a pier that's beyond its limit, in a bridge that's only drawn.
pub view Overpowered(spot: Spot) {
  <rect
    class="overpowered"
    x={spot.x - spot.width / 2.0 - 8.0}
    y={spot.spring}
    width={spot.width + 16.0}
    height={spot.floor - spot.spring}
  />
}

// The other piers that had been built keep their letters, and one that fell keeps its outline too.
pub view Letters(works: Works, collapse: Collapse, layout: Layout) {
  for id, part in works.plan.parts key id {
    if not part.is_pier() or works.stages[id] is :unbuilt or id == collapse.first { continue }
    spot = layout.spots[id]
    <g class="nameplate" transform="translate({spot.x} {spot.spring})" aria-hidden="true">
      if collapse.falls.has(id) {
        <rect x={-spot.width / 2.0} width={spot.width} height={spot.floor - spot.spring}/>
      }
      <circle cy="44" r="12"/>
      <text class="letter" y="44">{part.name}</text>
    </g>
  }
}
