// The piece that's selected, and the focus that goes with it.
import browser
import page
import ../rules/pieces { Piece }
import ./plan

var selected_id: Int? = none

pub live selected = if @selected_id is some(id) { plan.yard.find(id) } else { none }

pub fn has(piece: Piece) -> Bool { @selected_id == some(piece.id()) }

pub fn select(id: Int?) { @selected_id = id }

// A press is heard while the focus is still in a field, whose entry would be lost if it were taken
// away like that. So the focus leaves it first, without scrolling the plan from under the pointer.
pub action select_by_press(id: Int?) {
  restart if running

  if id != @selected_id and page.exists("#inspector input:focus") {
    document.get_element_by_id("inspector")?.focus(prevent_scroll: true)
    await next_draw()
  }

  @selected_id = id
}

// The piece gets the focus, so that the keys act on it.
pub fn focus_on(piece: Piece) {
  @selected_id = piece.id()
  Window.focus("piece-{piece.id()}")
}

// Selects a piece from elsewhere on the page, and brings the plan into sight.
pub fn point_out(piece: Piece) {
  focus_on(piece)
  Window.scroll_into_view("yard-frame")
}

// Tab can't lead to a piece's fields, since it selects each later piece on the way.
pub fn go_to_fields(piece: Piece) {
  @selected_id = piece.id()
  Window.focus_match("#inspector :is(input, select)", 0)
}
