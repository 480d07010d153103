// The things in the picture that can be pressed: piers, bays, the yard and the pieces.
import ./blocks { fall_delay }
import ./collapse { Fall, fall_of }
import ./curve { Curve }
import ./dragging
import ./hand
import ./hints
import ./layout { Rect }
import ./session
import ./timber { Frame }
import ./words { place_name, stone_name }
import ./works { Piece, Place }

pub view Places() {
  live yard = session.layout.yard

  for id in 0..session.works.stages.size { <PlaceTarget place={:at(id)}/> }
  <rect class="yard" x={@yard.x} y={@yard.y} width={@yard.width} height={@yard.height} rx="10"/>
  <text class="sign" x={@yard.x + 42.0} y={@yard.y + @yard.height / 2.0} aria-hidden="true">
    "Yard"
  </text>
  <PlaceTarget place={:yard}/>
}

view PlaceTarget(place: Place) {
  <Target
    label={place_name(session.works, place)}
    area={session.layout.reach(place)}
    place={place}
    piece={
      if place is :at(id) and session.works.stages[id] is :framed(_) { :frame(place) } else { none }
    }
    is_open={hand.can_put(place)}
    is_hinted={hints.says_to_put(place)}
    on.press={hand.press_place(place)}
  />
}

pub view Pieces() {
  live spares = session.works.spare_frames()

  if @spares > 0 {
    area = session.layout.frame_pile(@spares)
    for i in 0..@spares {
      <g class="spare" transform="translate({area.x + 32.0 + 60.0 * F64(i)} {area.y + 29.0})">
        <SmallFrame/>
      </g>
    }
    <PieceTarget label="spare frame" area={area} piece={:frame(:yard)}/>
  }
  for index, stone in session.works.stones key index {
    area = session.layout.stone(session.works.stones, index)
    fall = if stone.place is :at(pier) { fall_of(session.collapse, pier) } else { none }
    <StoneBlock area={area} weight={stone.weight} fall={fall}/>
    <PieceTarget label={stone_name(session.works, index)} area={area} piece={:stone(index)}/>
  }
}

// A copy of the piece that's being dragged, which follows the pointer.
pub view Carried() {
  if dragging.point is some(point) {
    <g class="carried" transform="translate({point.x} {point.y})">
      if hand.held is some(:stone(index)) {
        area = session.layout.stone(session.works.stones, index)
        <StoneBlock
          area={Rect { ..area, x: -area.width / 2.0, y: -area.height }}
          weight={session.works.stones[index].weight}
        />
      } else {
        <SmallFrame/>
      }
    </g>
  }
}

view SmallFrame() {
  <g transform="scale(0.6)"><Frame curve={Curve(:round, 40.0)} legs={42.0}/></g>
}

view StoneBlock(area: Rect, weight: Int, fall: Fall? = none) {
  <g
    class="stone"
    class.falling={fall is not none}
    style.--fall-delay="{fall_delay(fall?.wave else 0)}s"
    style.translate="{area.x}px {area.y}px"
    aria-hidden="true"
  >
    <rect width={area.width} height={area.height} rx="5"/>
    <path d="M5 4H{area.width - 5.0}"/>
    <text x={area.width / 2.0} y={area.height / 2.0 + 1.0}>"{weight}"</text>
  </g>
}

view PieceTarget(label: Str, area: Rect, piece: Piece) {
  <Target
    label={label}
    area={area}
    place={session.works.place_of(piece)}
    piece={piece}
    on.press={hand.press_piece(piece)}
  />
}

// `piece` is what can be lifted here, and `is_open` says that the held piece could be put here.
// The empty `on.pointermove` makes a drag keep the pointer, even outside the picture.
view Target(
  label: Str,
  area: Rect,
  place: Place,
  piece: Piece?,
  is_open: Bool = false,
  is_hinted: Bool = false,
  on.press,
) {
  if not session.is_building { return }

  <rect
    class="target"
    class.open={is_open}
    class.hinted={is_hinted or hints.says_to_lift(piece)}
    x={area.x}
    y={area.y}
    width={area.width}
    height={area.height}
    rx="8"
    role="button"
    tabindex="0"
    aria-label={label}
    aria-pressed={if piece is not none { hand.held == piece }}
    on.click={if not dragging.swallow_click() { on.press() }}
    on.pointerdown={dragging.begin(piece, event)}
    on.pointermove={}
    on.keydown.enter.prevent={if not event.repeat { on.press() }}
    on.keydown.space.prevent={if not event.repeat { on.press() }}
    on.pointerenter={hand.point_at(place)}
    on.pointerleave={hand.leave(place)}
    on.focus={hand.point_at(place)}
    on.blur={hand.leave(place)}
  />
}
