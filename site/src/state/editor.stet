// The piece that's selected, and what's being done to it.
import browser
import page
import widgets/toasts
import ../rules/moves { moved, snapped, stretched }
import ../rules/pieces { Piece, max_bays, max_lanes, max_posts }
import ../rules/placing { NotAdded, beside, in_the_middle }
import ../rules/yard { Misplaced, YardSide }
import ./plan

pub type Grip = whole | corner

// A press is still a click if it slips by this many pixels.
const mouse_slip = 4.0
const finger_slip = 8.0

// A drag is measured on the screen, since the plan may scroll or zoom under a pointer that's still.
type Drag {
  pointer: Int,
  grip: Grip,
  on_screen: (F64, F64),  // Where the pointer was when `travel` was last brought up to date.
  travel: (F64, F64)?,    // In the plan's units. It's none while the press may be just a click.
  original: Piece,
  wanted: Piece,  // Where the pointer would put it.
  fitted: Piece,  // The last place on the way where it fitted.
}

var selected_id: Int? = none
var drag: Drag? = none

pub live selected = if @selected_id is some(id) { plan.yard.find(id) } else { none }
pub live is_dragging = @drag is not none

// The dragged piece as it would be, while the pointer is somewhere that it doesn't fit.
pub live blocked = if @drag is some(held) and held.wanted != held.fitted {
  some(held.wanted)
} else {
  none
}

pub fn select(id: Int?) { @selected_id = id }

// A press is heard while the focus is still in a field, whose entry would be lost if it were taken
// away like that. So the focus leaves it first, without scrolling the plan from under the pointer.
pub action select_by_press(id: Int?) {
  restart if running

  if id != @selected_id and page.exists("#inspector input:focus") {
    document.get_element_by_id("inspector")?.focus(prevent_scroll: true)
    await next_draw()
  }

  @selected_id = id
}

// Selects a piece from elsewhere on the page, and brings the plan into sight. The piece gets the
// focus, so that the keys act on it.
pub fn point_out(piece: Piece) {
  @selected_id = piece.id()
  Window.focus("piece-{piece.id()}")
  Window.scroll_into_view("yard-frame")
}

// Tab can't lead to a piece's fields, since it selects each later piece on the way.
pub fn go_to_fields(piece: Piece) {
  if @is_dragging { return }
  @selected_id = piece.id()
  Window.focus_match("#inspector :is(input, select)", 0)
}

pub fn is_selected(piece: Piece) -> Bool { @selected_id == some(piece.id()) }

// Puts a piece in the yard, or says why it can't go there.
pub fn put(piece: Piece) {
  plan.change(depot => depot.yard.put(piece)) catch objection { return explain(piece, objection) }

  // A typed entry arrives just after the press that picks its piece up, and the drop mustn't undo
  // it.
  if @drag is some(held) and held.original.id() == piece.id() {
    @drag = Drag { ..held, original: piece, wanted: piece, fitted: piece }
  }
}

fn explain(piece: Piece, objection: Misplaced) {
  problem = match objection {
    :outside_fence => "would be outside the fence"
    :hits(name) => "would overlap {name}"
  }

  toasts.show("{piece.name()} {problem}.", kind: :warning, duration: 3s)
}

pub fn add(like: Piece) {
  show_new(in_the_middle(like, plan.saved.yard) catch refusal { return explain_refusal(refusal) })
}

pub fn duplicate(piece: Piece) {
  show_new(beside(piece, plan.saved.yard) catch refusal { return explain_refusal(refusal) })
}

// The new piece gets the focus, so that the arrow keys move it.
pub fn show_new(piece: Piece) {
  put(piece)
  @selected_id = piece.id()
  Window.focus("piece-{piece.id()}")
}

pub fn explain_refusal(refusal: NotAdded) {
  toasts.show(
    text: match refusal {
      :no_room => "There's no room for that. Move something, or make the yard bigger."
      :too_many => "A yard holds up to {max_bays} bays, {max_posts} posts and {max_lanes} lanes."
    },
    kind: :warning,
  )
}

pub fn resize_yard(width: YardSide, depth: YardSide) {
  cancel_drag()  // The plan is about to change its scale under the pointer.
  plan.change(depot => depot.yard.resize(width, depth)) catch objection {
    if objection is :hits(name) {
      toasts.show("{name} would be outside the fence.", kind: :warning)
    }
  }
}

pub fn remove(piece: Piece) {
  plan.change(depot => depot.remove_piece(piece))
  @selected_id = none
}

// A second pointer is ignored.
pub fn grab(piece: Piece, grip: Grip, event: PointerEvent) {
  if @drag is some(held) and held.pointer != event.id { return }
  select_by_press(piece.id())
  @drag = Drag {
    pointer: event.id,
    grip,
    on_screen: (event.client_x, event.client_y),
    travel: none,
    original: piece,
    wanted: piece,
    fitted: piece,
  }
}

// `scale` is how many of the plan's units there are to a pixel.
pub fn drag_to(event: PointerEvent, scale: F64) {
  held = @drag else return
  if held.pointer != event.id { return }
  (across, down) = (event.client_x - held.on_screen.0, event.client_y - held.on_screen.1)
  slip = if event.touch or event.pen { finger_slip } else { mouse_slip }
  if held.travel is none and across.hypot(down) <= slip { return }

  so_far = held.travel else (0.0, 0.0)
  travel = (so_far.0 + across * scale, so_far.1 + down * scale)
  (dx, dy) = (on_the_grid(travel.0), on_the_grid(travel.1))
  wanted = match (held.grip, held.original) {
    (:corner, :lane(lane)) => stretched(lane, dx, dy)
    else => moved(held.original, dx, dy)
  }

  fitted = if plan.saved.yard.objection_to(wanted) is none { wanted } else { held.fitted }
  @drag = Drag { ..held, on_screen: (event.client_x, event.client_y), travel, wanted, fitted }
  plan.try_out(fitted)
}

fn on_the_grid(length: F64) -> Int { snapped(length.round().to_int_clamped(-9999, 9999)) }

// The piece stays where it's drawn, which is the last place that it fitted.
pub fn drop(pointer: Int) {
  held = @drag else return
  if held.pointer != pointer { return }
  cancel_drag()
  if held.travel is none { return }
  put(held.fitted)
  if plan.saved.yard.objection_to(held.wanted) is some(objection) {
    explain(held.wanted, objection)
  }
}

pub fn cancel_drag() {
  @drag = none
  plan.try_out(none)
}
