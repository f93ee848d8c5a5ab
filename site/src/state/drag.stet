// A drag, from the press that picks a piece up to the drop that saves it. The night follows the
// piece meanwhile.
//
// A press on a piece is kept from the plan's frame, which would pan under it. But a second finger
// cancels the drag and starts a pinch, for which the frame is handed the first.
import browser
import page
import ../rules/moves { moved, snapped, stretched }
import ../rules/pieces { Piece }
import ./editor
import ./plan
import ./refusals { explain_misplaced }
import ./selection

pub type Grip = whole | corner

// A press is still a click if it slips by this many pixels.
const mouse_slip = 4.0
const finger_slip = 8.0

// A drag is measured on the screen, since the plan may scroll or zoom under a pointer that's still.
type Drag {
  pointer: Int,
  grip: Grip,
  on_screen: (F64, F64),  // Where the pointer was when `travel` was last brought up to date.
  travel: (F64, F64)?,    // In the plan's units. It's none while the press may be just a click.
  original: Piece,
  wanted: Piece,  // Where the pointer would put it.
  fitted: Piece,  // The last place on the way where it fitted.
}

var drag: Drag? = none

// The latest event of the finger that the frame doesn't know of. It may have no piece, since it may
// be on the advice's marker, or its drag may have been canceled.
var kept_finger: PointerEvent? = none

pub live is_under_way = @drag is not none

// Where the piece has got to, once it has been moved. Nothing is saved yet.
pub live piece_in_hand = if @drag is some(held) and held.travel is not none {
  some(held.fitted)
} else {
  none
}

// The dragged piece as it would be, while the pointer is somewhere that it doesn't fit.
pub live blocked = if @drag is some(held) and held.wanted != held.fitted {
  some(held.wanted)
} else {
  none
}

pub fn pick_up(piece: Piece, grip: Grip, event: PointerEvent) {
  if event.button != 0 or is_pinching(event) { return }
  keep_from_frame(event)

  // A mouse or a pen can't take over while another pointer has a piece.
  if @drag is some(held) and held.pointer != event.id { return }
  selection.select_by_press(piece.id())
  @drag = Drag {
    pointer: event.id,
    grip,
    on_screen: (event.client_x, event.client_y),
    travel: none,
    original: piece,
    wanted: piece,
    fitted: piece,
  }
}

pub fn follow(event: PointerEvent) {
  if @kept_finger?.id == some(event.id) { @kept_finger = event }
  held = @drag else return
  if held.pointer != event.id { return }
  (across, down) = (event.client_x - held.on_screen.0, event.client_y - held.on_screen.1)
  slip = if event.touch or event.pen { finger_slip } else { mouse_slip }
  if held.travel is none and across.hypot(down) <= slip { return }

  (so_far, scale) = (held.travel else (0.0, 0.0), units_per_pixel())
  travel = (so_far.0 + across * scale, so_far.1 + down * scale)
  (dx, dy) = (on_the_grid(travel.0), on_the_grid(travel.1))
  wanted = match (held.grip, held.original) {
    (:corner, :lane(lane)) => stretched(lane, dx, dy)
    else => moved(held.original, dx, dy)
  }

  fitted = if plan.saved.yard.objection_to(wanted) is none { wanted } else { held.fitted }
  @drag = Drag { ..held, on_screen: (event.client_x, event.client_y), travel, wanted, fitted }
}

// This measures the ground as it's drawn, so it's right at any zoom.
fn units_per_pixel() -> F64 {
  drawn = page.rect("#ground") else panic("the ground is always drawn")
  F64(plan.yard.width) / drawn.width
}

fn on_the_grid(length: F64) -> Int { snapped(length.round().to_int_clamped(-9999, 9999)) }

// The piece stays where it's drawn, which is the last place that it fitted.
pub fn drop(event: PointerEvent) {
  forget_finger(event)
  held = @drag else return
  if held.pointer != event.id { return }
  cancel()
  if held.travel is none { return }
  editor.put(held.fitted)
  if plan.saved.yard.objection_to(held.wanted) is some(objection) {
    explain_misplaced(held.wanted, objection)
  }
}

// The browser has taken the pointer away.
pub fn lose(event: PointerEvent) {
  forget_finger(event)
  cancel()
}

pub fn cancel() { @drag = none }

// A typed entry arrives just after the press that picks its piece up, and the drop mustn't undo it.
pub fn keep_change_to(piece: Piece) {
  if @drag is some(held) and held.original.id() == piece.id() {
    @drag = Drag { ..held, original: piece, wanted: piece, fitted: piece }
  }
}

// Whether this is a finger that came down while another was on the screen.
fn is_pinching(event: PointerEvent) -> Bool {
  event.touch and event_of(event.handle)?.as<browser.PointerEvent>()?.is_primary == some(false)
}

pub fn keep_from_frame(event: PointerEvent) {
  if is_pinching(event) { return }
  event.stop_propagation()
  if event.touch { @kept_finger = event }
}

fn forget_finger(event: PointerEvent) {
  if @kept_finger?.id == some(event.id) { @kept_finger = none }
}

// This hears presses on the whole page, since one finger of a pinch may miss the plan.
pub fn give_way_to_a_pinch(event: PointerEvent) {
  first = @kept_finger.take()
  if not is_pinching(event) { return }
  cancel()
  if first is some(finger) { hand_to_frame(finger) }
}

action hand_to_frame(finger: PointerEvent) {
  overlap if running

  yard = document.get_element_by_id("yard") else panic("the yard is always drawn")
  _ = await yard.dispatch_event(
    browser.PointerEvent(
      "pointerdown",
      pointer_id: finger.id,
      pointer_type: "touch",
      client_x: finger.client_x,
      client_y: finger.client_y,
      bubbles: true,
    )
  )
}
