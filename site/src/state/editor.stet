// The piece that's selected, and what's being done to it.
import browser
import page
import widgets/toasts
import ../rules/pieces { Piece, max_bays, max_lanes, max_posts }
import ../rules/placing { NotAdded, beside, in_the_middle }
import ../rules/yard { Misplaced, YardSide }
import ./drag
import ./plan

var selected_id: Int? = none

pub live selected = if @selected_id is some(id) { plan.yard.find(id) } else { none }

pub fn select(id: Int?) { @selected_id = id }

// A press is heard while the focus is still in a field, whose entry would be lost if it were taken
// away like that. So the focus leaves it first, without scrolling the plan from under the pointer.
pub action select_by_press(id: Int?) {
  restart if running

  if id != @selected_id and page.exists("#inspector input:focus") {
    document.get_element_by_id("inspector")?.focus(prevent_scroll: true)
    await next_draw()
  }

  @selected_id = id
}

// Selects a piece from elsewhere on the page, and brings the plan into sight. The piece gets the
// focus, so that the keys act on it.
pub fn point_out(piece: Piece) {
  @selected_id = piece.id()
  Window.focus("piece-{piece.id()}")
  Window.scroll_into_view("yard-frame")
}

// Tab can't lead to a piece's fields, since it selects each later piece on the way.
pub fn go_to_fields(piece: Piece) {
  if drag.is_under_way { return }
  @selected_id = piece.id()
  Window.focus_match("#inspector :is(input, select)", 0)
}

pub fn is_selected(piece: Piece) -> Bool { @selected_id == some(piece.id()) }

// Puts a piece in the yard, or says why it can't go there.
pub fn put(piece: Piece) {
  plan.change(depot => depot.yard.put(piece)) catch objection { return explain(piece, objection) }
  drag.keep_change_to(piece)
}

pub fn explain(piece: Piece, objection: Misplaced) {
  problem = match objection {
    :outside_fence => "would be outside the fence"
    :hits(name) => "would overlap {name}"
  }

  toasts.show("{piece.name()} {problem}.", kind: :warning, duration: 3s)
}

pub fn add(like: Piece) {
  show_new(in_the_middle(like, plan.saved.yard) catch refusal { return explain_refusal(refusal) })
}

pub fn duplicate(piece: Piece) {
  show_new(beside(piece, plan.saved.yard) catch refusal { return explain_refusal(refusal) })
}

// The new piece gets the focus, so that the arrow keys move it.
pub fn show_new(piece: Piece) {
  put(piece)
  @selected_id = piece.id()
  Window.focus("piece-{piece.id()}")
}

pub fn explain_refusal(refusal: NotAdded) {
  toasts.show(
    text: match refusal {
      :no_room => "There's no room for that. Move something, or make the yard bigger."
      :too_many => "A yard holds up to {max_bays} bays, {max_posts} posts and {max_lanes} lanes."
    },
    kind: :warning,
  )
}

pub fn resize_yard(width: YardSide, depth: YardSide) {
  drag.cancel()  // The plan is about to change its scale under the pointer.
  plan.change(depot => depot.yard.resize(width, depth)) catch objection {
    if objection is :hits(name) {
      toasts.show("{name} would be outside the fence.", kind: :warning)
    }
  }
}

pub fn remove(piece: Piece) {
  plan.change(depot => depot.remove_piece(piece))
  @selected_id = none
}
