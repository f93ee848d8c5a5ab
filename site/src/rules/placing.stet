// Finds a number and a place for a new piece.
import ./fleet { Body }
import ./geometry { squared_distance }
import ./moves { grid_step, moved, position_of, snapped }
import ./pieces { Bay, BayNumber, Charger, Lane, LaneNumber, Piece, Post, PostNumber }
import ./yard { Yard }

pub type NotAdded = too_many | no_room

pub const usual_charger = Charger { rated_kw: 150, cables: 2, cable_length: 80 }

pub fn new_bay(body: Body) -> Piece { :bay(Bay { number: 1, x: 0, y: 0, heading: :north, body }) }

pub fn new_post(charger: Charger) -> Piece { :post(Post { number: 1, x: 0, y: 0, charger }) }

pub const new_lane: Piece = :lane(Lane { number: 1, x: 0, y: 0, width: 200, depth: 50 })

fn with_number(piece: Piece, number: Int) -> Piece? {
  match piece {
    :bay(bay) => :bay(Bay { ..bay, number: try BayNumber.of(number) })
    :post(post) => :post(Post { ..post, number: try PostNumber.of(number) })
    :lane(lane) => :lane(Lane { ..lane, number: try LaneNumber.of(number) })
  }
}

// The same piece, with the lowest number that's free.
pub fn numbered(piece: Piece, yard: Yard) -> Piece {
  var number = 1
  loop {
    candidate = with_number(piece, number) else fail NotAdded.too_many
    if yard.find(candidate.id()) is none { return candidate }
    number += 1
  }
}

// A piece like this one, as near to the middle of the yard as there's room.
pub fn in_the_middle(piece: Piece, yard: Yard) -> Piece {
  (from, to) = (piece.area().middle(), yard.fence().middle())
  nearest_fit(moved(numbered(piece, yard), snapped(to.x - from.x), snapped(to.y - from.y)), yard)
}

// A piece like this one, and beside it if there's room, so that copying a bay builds up a row.
pub fn beside(piece: Piece, yard: Yard) -> Piece {
  (width, depth) = (piece.area().width(), piece.area().depth())
  (dx, dy) = if piece is :post(_) {
    (70, 0)
  } else if width < depth {
    (width, 0)
  } else {
    (0, depth)
  }

  nearest_fit(moved(numbered(piece, yard), dx, dy), yard)
}

fn nearest_fit(piece: Piece, yard: Yard) -> Piece {
  wanted = position_of(piece)
  var best: Piece? = none, least = Int.max_value()
  for y in 0..yard.depth by grid_step {
    for x in 0..yard.width by grid_step {
      candidate = moved(piece, x - wanted.x, y - wanted.y)
      gap = squared_distance(wanted, position_of(candidate))
      if gap < least and yard.objection_to(candidate) is none { (best, least) = (candidate, gap) }
    }
  }

  best else fail NotAdded.no_room
}
