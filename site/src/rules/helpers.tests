// Short ways to build the pieces, yards and buses that tests need.
import random
import ./charging { Policy }
import ./depot { Depot, Fleet }
import ./fleet { Body, Bus, Socket, minute_at }
import ./limits { Limits, Period }
import ./pieces { Bay, Charger, Heading, Lane, Piece, Post }
import ./yard { Yard }

pub fn bay(number: Int, x: Int, y: Int, heading: Heading = :north, body: Body = :rigid) -> Piece {
  :bay(Bay { number, x, y, heading, body })
}

pub fn post(
  number: Int,
  x: Int,
  y: Int,
  kw: Int = 100,
  cables: Int = 2,
  length: Int = 80,
) -> Piece {
  :post(Post { number, x, y, charger: Charger { rated_kw: kw, cables, cable_length: length } })
}

pub fn lane(number: Int, x: Int, y: Int, width: Int, depth: Int) -> Piece {
  :lane(Lane { number, x, y, width, depth })
}

// The yard is 40 m by 30 m.
pub fn yard_of(pieces: [Piece]) -> Yard {
  var yard = Yard(400, 300)
  for piece in pieces {
    yard.put(piece) catch _ { panic("{piece.name()} doesn't fit") }
  }

  yard
}

// Pieces that land on one another are left out, so there may be fewer than were asked for.
pub fn random_yard(seed: Int, bays: Int, posts: Int) -> Yard {
  var rng = random.new(u64(seed))
  var yard = yard_of([lane(1, 5 * rng.below(20), 5 * rng.below(50), 20 + 5 * rng.below(30), 30)])
  for _ in 0..8 {
    for number in 1..=bays {
      (heading, body) = (Heading.all[rng.below(4)], Body.all[rng.below(4) / 3])
      piece = bay(number, 5 * rng.below(36), 5 * rng.below(36), heading: heading, body: body)
      if yard.objection_to(piece) is none { yard = yard_of(yard.pieces + [piece]) }
    }

    for number in 1..=posts {
      (x, y) = (40 + 5 * rng.below(36), 40 + 5 * rng.below(36))
      (kw, cables, length) = (30 + rng.below(90), 1 + rng.below(3), 60 + rng.below(140))
      piece = post(number, x, y, kw: kw, cables: cables, length: length)
      if yard.objection_to(piece) is none { yard = yard_of(yard.pieces + [piece]) }
    }
  }

  yard
}

// The bays stand side by side, with the posts at their ends, so that buses compete for both.
pub fn random_row(seed: Int, bays: Int, posts: Int) -> Yard {
  var rng = random.new(u64(seed))
  var yard = Yard(max(200, 40 + 40 * bays), 300)
  for number in 1..=bays {
    (heading, body) = ([Heading.north, :south][rng.below(2)], Body.all[rng.below(4) / 3])
    piece = bay(number, 40 * number - 20, 40, heading: heading, body: body)
    yard.put(piece) catch _ { panic("a row's bays are apart") }
  }

  for number in 1..=posts {
    (x, y) = (10 + rng.below(yard.width - 20), [20, 30, 180][rng.below(3)])
    (kw, cables, length) = (30 + rng.below(120), 1 + rng.below(3), 60 + rng.below(140))
    yard.put(post(number, x, y, kw: kw, cables: cables, length: length)) catch _ { continue }
  }

  yard
}

// The times are whole hours on the clock.
pub fn bus(
  name: Str,
  arrives: Int,
  leaves: Int,
  kwh: Int,
  socket: Socket = :nose,
  body: Body = :rigid,
  intake: Int = 150,
) -> Bus {
  (from, to) = (minute_at(arrives, 0), minute_at(leaves, 0))
  Bus { name, body, socket, arrives: from, leaves: to, need_kwh: kwh, intake_kw: intake }
}

pub fn random_buses(seed: Int, count: Int) -> List<Bus> {
  var rng = random.new(u64(seed) + 1000)
  var buses = List<Bus>()
  for number in 1..=count {
    arrives = 360 + rng.below(420)
    buses.push(Bus {
      name: "{number}",
      body: Body.all[rng.below(6) / 5],
      socket: Socket.all[rng.below(6)],
      arrives,
      leaves: arrives + 60 + rng.below(540),
      need_kwh: 20 + rng.below(300),
      intake_kw: 30 + rng.below(120),
    })
  }

  buses
}

// The times are whole hours on the clock.
pub fn period(from: Int, to: Int, kw: Int) -> Period {
  Period { from: minute_at(from, 0), to: minute_at(to, 0), kw }
}

pub fn fleet_of(buses: [Bus]) -> Fleet {
  var fleet = Fleet()
  for one in buses {
    fleet.add(one) catch _ { panic("{one.name} can't join the fleet") }
  }

  fleet
}

pub fn depot_of(yard: Yard, buses: [Bus], policy: Policy = Policy {}, limits: Limits = Limits {}) -> Depot {
  Depot { yard, fleet: fleet_of(buses), policy, limits }
}
