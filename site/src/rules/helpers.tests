// Short ways to build the pieces, yards and buses that tests need.
import ./fleet { Body }
import ./pieces { Bay, Charger, Heading, Lane, Piece, Post }
import ./yard { Yard }

pub fn bay(number: Int, x: Int, y: Int, heading: Heading = :north, body: Body = :rigid) -> Piece {
  :bay(Bay { number, x, y, heading, body })
}

pub fn post(
  number: Int,
  x: Int,
  y: Int,
  kw: Int = 100,
  cables: Int = 2,
  length: Int = 80,
) -> Piece {
  :post(Post { number, x, y, charger: Charger { rated_kw: kw, cables, cable_length: length } })
}

pub fn lane(number: Int, x: Int, y: Int, width: Int, depth: Int) -> Piece {
  :lane(Lane { number, x, y, width, depth })
}

// The yard is 40 m by 30 m.
pub fn yard_of(pieces: [Piece]) -> Yard {
  var yard = Yard(400, 300)
  for piece in pieces {
    yard.put(piece) catch _ { panic("{piece.name()} doesn't fit") }
  }

  yard
}
