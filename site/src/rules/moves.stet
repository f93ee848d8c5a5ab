// The ways that a planner can move a piece. Whether it fits there is the yard's business.
import ./geometry { Point }
import ./pieces { Bay, Lane, Piece, Post, max_side, min_lane_side }

// Pieces move in steps of half a metre.
pub const grid_step = 5

pub fn snapped(length: Int) -> Int { (length + grid_step / 2).floor_div(grid_step) * grid_step }

pub fn position_of(piece: Piece) -> Point {
  match piece {
    :bay(bay) => Point { x: bay.x, y: bay.y }
    :post(post) => post.point()
    :lane(lane) => Point { x: lane.x, y: lane.y }
  }
}

pub fn moved(piece: Piece, dx: Int, dy: Int) -> Piece {
  from = position_of(piece)
  (x, y) = ((from.x + dx).clamp(0, max_side), (from.y + dy).clamp(0, max_side))
  match piece {
    :bay(bay) => :bay(Bay { ..bay, x, y })
    :post(post) => :post(Post { ..post, x, y })
    :lane(lane) => :lane(Lane { ..lane, x, y })
  }
}

// Moves a lane's south-east corner.
pub fn stretched(lane: Lane, dx: Int, dy: Int) -> Piece {
  :lane(Lane {
    ..lane,
    width: (lane.width + dx).clamp(min_lane_side, max_side),
    depth: (lane.depth + dy).clamp(min_lane_side, max_side),
  })
}

// Turns a piece a quarter of the way round, about its middle.
pub fn turned(piece: Piece) -> Piece {
  spun: Piece = match piece {
    :bay(bay) => :bay(Bay { ..bay, heading: bay.heading.turned })
    :post(_) => return piece
    :lane(lane) => :lane(Lane { ..lane, width: lane.depth, depth: lane.width })
  }

  // Rounding toward zero makes a second turn undo the first one's shift exactly.
  shift = (piece.area().width() - piece.area().depth()) / 2 / grid_step * grid_step
  moved(spun, shift, -shift)
}
