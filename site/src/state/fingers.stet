// A press on a piece is kept from the plan's frame, which would pan under it. But the frame needs
// both fingers of a pinch, so it's handed the first when a second lands.
import browser
import ./editor

// The latest event of the finger that the frame doesn't know of.
var kept: PointerEvent? = none

// Whether this is a finger that came down while another was on the screen.
pub fn is_pinching(event: PointerEvent) -> Bool {
  event.touch and event_of(event.handle)?.as<browser.PointerEvent>()?.is_primary == some(false)
}

pub fn keep_from_frame(event: PointerEvent) {
  if is_pinching(event) { return }
  event.stop_propagation()
  if event.touch { @kept = event }
}

pub fn follow(event: PointerEvent) {
  if @kept?.id == some(event.id) { @kept = event }
}

pub fn lift(event: PointerEvent) {
  if @kept?.id == some(event.id) { @kept = none }
}

// This hears the whole page, since one finger of a pinch may miss the plan.
pub fn land(event: PointerEvent) {
  first = @kept.take()
  if not is_pinching(event) { return }
  editor.cancel_drag()
  if first is some(finger) { hand_to_frame(finger) }
}

action hand_to_frame(finger: PointerEvent) {
  overlap if running

  yard = document.get_element_by_id("yard") else panic("the yard is always drawn")
  _ = await yard.dispatch_event(
    browser.PointerEvent(
      "pointerdown",
      pointer_id: finger.id,
      pointer_type: "touch",
      client_x: finger.client_x,
      client_y: finger.client_y,
      bubbles: true,
    )
  )
}
