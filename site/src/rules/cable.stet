// What it means for a cable to reach a socket. routing.stet proposes routes, and this decides.
import ./fleet { Socket }
import ./geometry { Point, Rect, distance, misses, never_touches }
import ./pieces { Bay, Piece, Post, plug_length }
import ./yard { Yard }

// A cable runs straight from each of these points to the next.
pub type Route = List<Point>

// The cable that a route uses, counting its plug.
pub fn length_of(route: [Point]) -> Int {
  claim result == spec_length(route)

  if route.is_empty() { return plug_length }
  var length = plug_length
  for i in 1..route.size { length += distance(route[i - 1], route[i]) }

  length
}

spec fn spec_length(route: [Point]) -> Int {
  if route.size < 2 { return plug_length }
  spec_length(route[..route.size - 1]) + distance(route[route.size - 2], route[route.size - 1])
}

// An empty bay counts as full, since a bus may pull into it while the cable is lying there.
spec fn keeps_off(from: Point, to: Point, piece: Piece) -> Bool {
  match piece {
    :bay(bay) => never_touches(from, to, bay.footprint())
    :lane(lane) => never_touches(from, to, lane.area())
    :post(_) => true
  }
}

pub spec fn reaches(yard: Yard, post: Post, bay: Bay, socket: Socket, route: [Point]) -> Bool {
  route.first() == post.point()
    and route.last() == bay.plug_point(socket)
    and spec_length(route) <= post.charger.cable_length
    and (every point in route { yard.fence().has(point) })
    and every i in 1..route.size {
      every piece in yard.pieces { keeps_off(route[i - 1], route[i], piece) }
    }
}

// The ground that a cable has to keep off.
pub fn obstacle_of(piece: Piece) -> Rect? {
  match piece {
    :bay(bay) => bay.footprint()
    :lane(lane) => lane.area()
    :post(_) => none
  }
}

pub fn is_allowed(yard: Yard, post: Post, bay: Bay, socket: Socket, route: [Point]) -> Bool {
  claim if result { reaches(yard, post, bay, socket, route) }

  if route.first() != post.point() or route.last() != bay.plug_point(socket) { return false }
  if length_of(route) > post.charger.cable_length { return false }
  if not route.all(point => yard.fence().has(point)) { return false }
  for i in 1..route.size {
    if not is_clear(yard, route[i - 1], route[i]) { return false }
  }

  true
}

fn is_clear(yard: Yard, from: Point, to: Point) -> Bool {
  claim if result {
    every piece in yard.pieces { keeps_off(from, to, piece) }
  }

  for piece in yard.pieces {
    if obstacle_of(piece) is some(ground) and not misses(from, to, ground) { return false }
  }

  true
}
