// Tells the planner why the yard wasn't changed.
import widgets/toasts
import ../rules/pieces { Piece, max_bays, max_lanes, max_posts }
import ../rules/placing { NotAdded }
import ../rules/yard { Misplaced }

pub fn explain_misplaced(piece: Piece, objection: Misplaced) {
  problem = match objection {
    :outside_fence => "would be outside the fence"
    :hits(name) => "would overlap {name}"
  }

  toasts.show("{piece.name()} {problem}.", kind: :warning, duration: 3s)
}

pub fn explain_not_added(refusal: NotAdded) {
  toasts.show(
    text: match refusal {
      :no_room => "There's no room for that. Move something, or make the yard bigger."
      :too_many => "A yard holds up to {max_bays} bays, {max_posts} posts and {max_lanes} lanes."
    },
    kind: :warning,
  )
}

pub fn explain_not_resized(objection: Misplaced) {
  if objection is :hits(name) {
    toasts.show("{name} would be outside the fence.", kind: :warning)
  }
}
