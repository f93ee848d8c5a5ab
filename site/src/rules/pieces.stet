// The three things that a planner lays out: bays, charger posts and driving lanes.
import json { Json }
import ./fleet { Body, Bus, Kilowatts, Socket }
import ./geometry { Point, Rect, squared_distance }

pub const max_side = 1500
pub const min_lane_side = 20
pub const max_bays = 60
pub const max_posts = 26
pub const max_lanes = 20

pub const max_cables = 4
pub const min_cable_length = 20
pub const max_cable_length = 200

pub const bus_width = 25
pub const post_radius = 4

// A plug sticks out this far from the side of a bus.
pub const plug_length = 2

// The ground that's left between a parked bus and the paint round its bay.
const bay_margin = 5

pub type Position = Int where 0 <= it <= max_side
pub type LaneSide = Int where min_lane_side <= it <= max_side
pub type CableCount = Int where 1 <= it <= max_cables
pub type CableLength = Int where min_cable_length <= it <= max_cable_length
pub type BayNumber = Int where 1 <= it <= max_bays
pub type PostNumber = Int where 1 <= it <= max_posts
pub type LaneNumber = Int where 1 <= it <= max_lanes

// The way that a parked bus faces.
pub table Heading | degrees: Int | turned: Heading {
  north           | 0            | :east
  east            | 90           | :south
  south           | 180          | :west
  west            | 270          | :north
}

pub data Charger { rated_kw: Kilowatts, cables: CableCount, cable_length: CableLength }

// A post is placed by its middle, and a bay or a lane by its north-west corner.
pub data Bay { number: BayNumber, x: Position, y: Position, heading: Heading, body: Body }
pub data Post { number: PostNumber, x: Position, y: Position, charger: Charger }
pub data Lane { number: LaneNumber, x: Position, y: Position, width: LaneSide, depth: LaneSide }

pub type Piece = bay(Bay) | post(Post) | lane(Lane)
pub Piece is Json { tag = :member("type") }

pub fn bay_name(number: BayNumber) -> Text { "Bay {number}" }

pub fn Bay.name(self) -> Text { bay_name(@number) }

pub fn Bay.area(self) -> Rect {
  (across, along) = (bus_width + 2 * bay_margin, @body.length + 2 * bay_margin)
  (width, depth) = if @heading is :north | :south { (across, along) } else { (along, across) }
  Rect { left: @x, top: @y, right: @x + width, bottom: @y + depth }
}

// The ground that's covered by the longest bus that the bay takes.
pub fn Bay.footprint(self) -> Rect { @area().grown(-bay_margin) }

pub fn Bay.fits(self, body: Body) -> Bool { body.length <= @body.length }

// A bay isn't kept for a bus that's too long for it.
pub fn Bay.is_kept_for(self, bus: Bus) -> Bool {
  bus.chosen_bay == some(@number) and @fits(bus.body)
}

// The point that's `back` behind the bay's nose, and `across` from the left side of its bus.
fn Bay.point(self, back: Int, across: Int) -> Point {
  bus = @footprint()
  match @heading {
    :north => Point { x: bus.left + across, y: bus.top + back }
    :east => Point { x: bus.right - back, y: bus.top + across }
    :south => Point { x: bus.right - across, y: bus.bottom - back }
    :west => Point { x: bus.left + back, y: bus.bottom - across }
  }
}

// The point that's `out` from a socket. A short bus in a long bay stops at the end that its socket
// is at, so this is the same for every bus that fits.
fn Bay.beside_socket(self, socket: Socket, out: Int) -> Point {
  length = @body.length
  match socket {
    :nose => @point(-out, bus_width / 2)
    :front_left => @point(25, -out)
    :front_right => @point(25, bus_width + out)
    :rear_left => @point(length - 15, -out)
    :rear_right => @point(length - 15, bus_width + out)
    :tail => @point(length + out, bus_width / 2)
  }
}

pub fn Bay.socket_point(self, socket: Socket) -> Point { @beside_socket(socket, 0) }

// Where a cable meets the plug that's in this socket.
pub fn Bay.plug_point(self, socket: Socket) -> Point {
  // A route is only checked this far, so the rest has to be just the plug, inside the bay's paint.
  claim squared_distance(result, @socket_point(socket)) == plug_length * plug_length
  claim @area().grown(-1).has(result)

  @beside_socket(socket, plug_length)
}

// The ground that a bus covers when it's parked here.
pub fn Bay.parked(self, body: Body, socket: Socket) -> Rect {
  require @fits(body)
  claim @footprint().encloses(result)
  claim min(result.width(), result.depth()) == bus_width
  claim max(result.width(), result.depth()) == body.length
  claim result.has(@socket_point(socket)) and not result.has(@plug_point(socket))

  back = if socket is :rear_left | :rear_right | :tail { @body.length - body.length } else { 0 }
  (a, b) = (@point(back, 0), @point(back + body.length, bus_width))
  Rect { left: min(a.x, b.x), top: min(a.y, b.y), right: max(a.x, b.x), bottom: max(a.y, b.y) }
}

fn letter_of(number: PostNumber) -> Text { "ABCDEFGHIJKLMNOPQRSTUVWXYZ"[number - 1..number] }

pub fn post_name(number: PostNumber) -> Text { "Post {letter_of(number)}" }

pub fn Post.letter(self) -> Text { letter_of(@number) }

pub fn Post.name(self) -> Text { post_name(@number) }

pub fn Post.point(self) -> Point { Point { x: @x, y: @y } }

pub fn Lane.area(self) -> Rect {
  Rect { left: @x, top: @y, right: @x + @width, bottom: @y + @depth }
}

// This tells a piece from all the others in its yard.
pub fn Piece.id(self) -> Int {
  match self {
    :bay(bay) => bay.number
    :post(post) => max_bays + post.number
    :lane(lane) => max_bays + max_posts + lane.number
  }
}

// Putting a piece replaces the one with its id, so a post mustn't ever have a bay's.
pub proof fn ids_are_unshared(a: Piece, b: Piece) {
  claim (a.id() == b.id()) == match (a, b) {
    (:bay(one), :bay(other)) => one.number == other.number
    (:post(one), :post(other)) => one.number == other.number
    (:lane(one), :lane(other)) => one.number == other.number
    else => false
  }
}

pub fn Piece.name(self) -> Text {
  match self {
    :bay(bay) => bay.name()
    :post(post) => post.name()
    :lane(lane) => "Lane {lane.number}"
  }
}

pub fn Piece.area(self) -> Rect {
  match self {
    :bay(bay) => bay.area()
    :post(post) => post.point().square(post_radius)
    :lane(lane) => lane.area()
  }
}

// Lanes may cross, and a post may stand on a bay's paint, as long as it's clear of the bus.
pub fn are_in_the_way(a: Piece, b: Piece) -> Bool {
  // Where the pieces are allowed, no spot has two buses or posts, or one of those and traffic.
  claim result
    or (a is :lane(_) and b is :lane(_))
    or every spot: Point { not (takes_up(a, spot) and takes_up(b, spot)) }

  match (a, b) {
    (:lane(_), :lane(_)) => false
    (:bay(bay), :post(_)) => bay.footprint().overlaps(b.area())
    (:post(_), :bay(bay)) => bay.footprint().overlaps(a.area())
    else => a.area().overlaps(b.area())
  }
}

spec fn takes_up(piece: Piece, spot: Point) -> Bool {
  match piece {
    :bay(bay) => bay.footprint().has(spot)
    // A post's cabinet may touch something along its edge.
    :post(post) => (spot.x - post.x).abs() < post_radius and (spot.y - post.y).abs() < post_radius
    :lane(lane) => lane.area().has(spot)
  }
}
