// The plan of the yard, on which pieces are picked up and moved.
import extra/zoomable { Zoomable }
import ../rules/geometry { Rect }
import ../rules/moves { grid_step, moved }
import ../rules/pieces { Piece }
import ../state/drag
import ../state/editor
import ../state/plan
import ../state/selection
import ./ground { PieceShape }
import ./next_post { Marker, Shading }
import ./post_reach { CoveredGround, ReachedSockets }
import ./shapes { Box }
import ./vehicles { Cable, Meter, ParkedBus }

// The room round the fence, in the plan's units.
const border = 8

pub view YardPlan() {
  live width = plan.yard.width + 2 * border
  live depth = plan.yard.depth + 2 * border

  <Zoomable
    id="yard-frame"
    label="Plan of the yard"
    class="frame"
    style.aspect-ratio="{@width} / {@depth}"
    fills={true}
    most={5.0}
  >
    <svg
      id="yard"
      viewBox="{-border} {-border} {@width} {@depth}"
      on.pointermove={drag.follow(event)}
      on.pointerup={drag.drop(event)}
      on.pointercancel={drag.lose(event)}
    >
      <Asphalt/>
      <Pieces pieces={plan.yard.pieces.filter(piece => piece is :lane(_))}/>
      <Pieces pieces={plan.yard.pieces.filter(piece => piece is :bay(_))}/>
      if selection.selected is some(:post(post)) {
        <CoveredGround post={post}/>
      }
      <Shading/>
      for outcome in plan.outcomes key outcome.bus.name { <Cable outcome={outcome}/> }
      for outcome in plan.outcomes key outcome.bus.name {
        if outcome.bay is some(bay) { <ParkedBus outcome={outcome} bay={bay}/> }
      }
      <Pieces pieces={plan.yard.pieces.filter(piece => piece is :post(_))}/>
      for station in plan.stations key station.post.number { <Meter station={station}/> }
      if selection.selected is some(:post(post)) { <ReachedSockets post={post}/> }
      <Marker/>
      if selection.selected is some(piece) { <Selection piece={piece}/> }
      if drag.blocked is some(piece) { <Box area={outline_of(piece)} class="blocked"/> }
    </svg>
  </Zoomable>
}

fn nudge(piece: Piece, event: KeyEvent) {
  step = if event.shift { 4 * grid_step } else { grid_step }
  (dx, dy) = match event.key {
    "ArrowLeft" => (-step, 0)
    "ArrowRight" => (step, 0)
    "ArrowUp" => (0, -step)
    "ArrowDown" => (0, step)
    else => return
  }

  event.prevent_default()
  if selection.has(piece) and not drag.is_under_way { editor.put(moved(piece, dx, dy)) }
}

fn go_to_fields(piece: Piece) {
  if not drag.is_under_way { selection.go_to_fields(piece) }
}

// The grid's dots are a metre apart.
view Asphalt() {
  <defs>
    <pattern id="dots" x="-5" y="-5" width="10" height="10" patternUnits="userSpaceOnUse">
      <circle cx="5" cy="5" r="0.45" fill="#8494b444"/>
    </pattern>
  </defs>
  <Box area={plan.yard.fence()} class="asphalt"/>
  <Box
    area={plan.yard.fence()}
    id="ground"
    class="grid"
    on.pointerdown={selection.select_by_press(none)}
  />
}

// With an `on.pointermove`, even an empty one, a piece keeps the pointer that pressed it. So the
// plan goes on hearing that pointer wherever it goes.
view Pieces(pieces: [Piece]) {
  for piece in pieces key piece.id() {
    <g
      id="piece-{piece.id()}"
      class="piece"
      role="button"
      tabindex="0"
      aria-label={piece.name()}
      aria-pressed={selection.has(piece)}
      on.focus={if not drag.is_under_way { selection.select(piece.id()) }}
      on.keydown={nudge(piece, event)}
      on.keydown.enter.prevent={go_to_fields(piece)}
      on.keydown.space.prevent={go_to_fields(piece)}
      on.pointerdown={drag.pick_up(piece, :whole, event)}
      on.pointermove={}
    >
      <PieceShape piece={piece}/>
    </g>
  }
}

fn outline_of(piece: Piece) -> Rect {
  if piece is :post(_) { piece.area().grown(6) } else { piece.area() }
}

// The corner's empty `on.pointermove` keeps the pointer, as a piece's does.
view Selection(piece: Piece) {
  area = outline_of(piece)

  <Box area={area} class="selection" rx="2"/>
  if piece is :lane(_) {
    <circle
      class="corner"
      cx={area.right}
      cy={area.bottom}
      r="6"
      on.pointerdown={drag.pick_up(piece, :corner, event)}
      on.pointermove={}
    />
  }
}
