// The plan of the yard, on which pieces are picked up and moved.
import page
import extra/zoomable { Zoomable }
import ../rules/geometry { Rect }
import ../rules/moves { grid_step, moved }
import ../rules/pieces { Piece }
import ../state/editor { Grip }
import ../state/fingers
import ../state/plan
import ./ground { PieceShape }
import ./next_post { Marker, Shading }
import ./post_reach { CoveredGround, ReachedSockets }
import ./shapes { Box }
import ./vehicles { Cable, Meter, ParkedBus }

// The room round the fence, in the plan's units.
const border = 8

pub view YardPlan() {
  live width = plan.yard.width + 2 * border
  live depth = plan.yard.depth + 2 * border

  <Zoomable
    id="yard-frame"
    label="Plan of the yard"
    class="frame"
    style.aspect-ratio="{@width} / {@depth}"
    fills={true}
    most={5.0}
  >
    <svg
      id="yard"
      viewBox="{-border} {-border} {@width} {@depth}"
      on.pointermove={
        fingers.follow(event)
        if editor.is_dragging { editor.drag_to(event, units_per_pixel()) }
      }
      on.pointerup={
        fingers.lift(event)
        editor.drop(event.id)
      }
      on.pointercancel={
        fingers.lift(event)
        editor.cancel_drag()
      }
    >
      <Asphalt/>
      <Pieces pieces={plan.yard.pieces.filter(piece => piece is :lane(_))}/>
      <Pieces pieces={plan.yard.pieces.filter(piece => piece is :bay(_))}/>
      if editor.selected is some(:post(post)) {
        <CoveredGround post={post}/>
      }
      <Shading/>
      for outcome in plan.outcomes key outcome.bus.name { <Cable outcome={outcome}/> }
      for outcome in plan.outcomes key outcome.bus.name {
        if outcome.bay is some(bay) { <ParkedBus outcome={outcome} bay={bay}/> }
      }
      <Pieces pieces={plan.yard.pieces.filter(piece => piece is :post(_))}/>
      for station in plan.stations key station.post.number { <Meter station={station}/> }
      if editor.selected is some(:post(post)) { <ReachedSockets post={post}/> }
      <Marker/>
      if editor.selected is some(piece) { <Selection piece={piece}/> }
      if editor.blocked is some(piece) { <Box area={outline_of(piece)} class="blocked"/> }
    </svg>
  </Zoomable>
}

// This measures the ground as it's drawn, so it's right at any zoom.
fn units_per_pixel() -> F64 {
  drawn = page.rect("#ground") else panic("the ground is always drawn")
  F64(plan.yard.width) / drawn.width
}

fn grab(piece: Piece, grip: Grip, event: PointerEvent) {
  if event.button != 0 or fingers.is_pinching(event) { return }
  fingers.keep_from_frame(event)
  editor.grab(piece, grip, event)
}

fn nudge(piece: Piece, event: KeyEvent) {
  step = if event.shift { 4 * grid_step } else { grid_step }
  (dx, dy) = match event.key {
    "ArrowLeft" => (-step, 0)
    "ArrowRight" => (step, 0)
    "ArrowUp" => (0, -step)
    "ArrowDown" => (0, step)
    else => return
  }

  event.prevent_default()
  if editor.is_selected(piece) and not editor.is_dragging { editor.put(moved(piece, dx, dy)) }
}

// The grid's dots are a metre apart.
view Asphalt() {
  <defs>
    <pattern id="dots" x="-5" y="-5" width="10" height="10" patternUnits="userSpaceOnUse">
      <circle cx="5" cy="5" r="0.45" fill="#8494b444"/>
    </pattern>
  </defs>
  <Box area={plan.yard.fence()} class="asphalt"/>
  <Box
    area={plan.yard.fence()}
    id="ground"
    class="grid"
    on.pointerdown={editor.select_by_press(none)}
  />
}

view Pieces(pieces: [Piece]) {
  for piece in pieces key piece.id() {
    <g
      id="piece-{piece.id()}"
      class="piece"
      role="button"
      tabindex="0"
      aria-label={piece.name()}
      aria-pressed={editor.is_selected(piece)}
      on.focus={if not editor.is_dragging { editor.select(piece.id()) }}
      on.keydown={nudge(piece, event)}
      on.keydown.enter.prevent={editor.go_to_fields(piece)}
      on.keydown.space.prevent={editor.go_to_fields(piece)}
      on.pointerdown={grab(piece, :whole, event)}
      on.pointermove={}
    >
      <PieceShape piece={piece}/>
    </g>
  }
}

fn outline_of(piece: Piece) -> Rect {
  if piece is :post(_) { piece.area().grown(6) } else { piece.area() }
}

view Selection(piece: Piece) {
  area = outline_of(piece)

  <Box area={area} class="selection" rx="2"/>
  if piece is :lane(_) {
    <circle
      class="corner"
      cx={area.right}
      cy={area.bottom}
      r="6"
      on.pointerdown={grab(piece, :corner, event)}
      on.pointermove={}
    />
  }
}
