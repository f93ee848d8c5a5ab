// The changes that a planner can make to the yard. Each is one step of Undo, or says why it's
// refused.
import ../rules/pieces { Piece }
import ../rules/placing { beside, in_the_middle }
import ../rules/yard { YardSide }
import ./drag
import ./plan
import ./refusals { explain_misplaced, explain_not_added, explain_not_resized }
import ./selection

// Adds a piece, or puts it in place of the one that has its id.
pub fn put(piece: Piece) {
  plan.change(depot => depot.yard.put(piece)) catch e { return explain_misplaced(piece, e) }
  drag.keep_change_to(piece)
}

pub fn add(like: Piece) {
  show_new(in_the_middle(like, plan.saved.yard) catch e { return explain_not_added(e) })
}

pub fn duplicate(piece: Piece) {
  show_new(beside(piece, plan.saved.yard) catch e { return explain_not_added(e) })
}

pub fn show_new(piece: Piece) {
  put(piece)
  selection.focus_on(piece)
}

pub fn resize_yard(width: YardSide, depth: YardSide) {
  drag.cancel()  // The plan is about to change its scale under the pointer.
  plan.change(depot => depot.yard.resize(width, depth)) catch e { explain_not_resized(e) }
}

pub fn remove(piece: Piece) {
  plan.change(depot => depot.remove_piece(piece))
  selection.select(none)
}
