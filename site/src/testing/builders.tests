// Short ways to build the pieces, yards and buses that tests need.
import ../rules/charging { Policy }
import ../rules/depot { Depot, Fleet }
import ../rules/fleet { Body, Bus, Socket, minute_at }
import ../rules/limits { Limits, Period }
import ../rules/pieces { Bay, BayNumber, Charger, Heading, Lane, Piece, Post, PostNumber }
import ../rules/yard { Yard }

pub fn bay(number: Int, x: Int, y: Int, heading: Heading = :north, body: Body = :rigid) -> Piece {
  :bay(Bay { number, x, y, heading, body })
}

pub fn post(
  number: Int,
  x: Int,
  y: Int,
  kw: Int = 100,
  cables: Int = 2,
  length: Int = 80,
) -> Piece {
  :post(Post { number, x, y, charger: Charger { rated_kw: kw, cables, cable_length: length } })
}

pub fn lane(number: Int, x: Int, y: Int, width: Int, depth: Int) -> Piece {
  :lane(Lane { number, x, y, width, depth })
}

// The yard is 40 m by 30 m.
pub fn yard_of(pieces: [Piece]) -> Yard {
  var yard = Yard(400, 300)
  for piece in pieces {
    yard.put(piece) catch _ { panic("{piece.name()} doesn't fit") }
  }

  yard
}

// The times are whole hours on the clock.
pub fn bus(
  name: Str,
  arrives: Int,
  leaves: Int,
  kwh: Int,
  socket: Socket = :nose,
  body: Body = :rigid,
  intake: Int = 150,
) -> Bus {
  (from, to) = (minute_at(arrives, 0), minute_at(leaves, 0))
  Bus { name, body, socket, arrives: from, leaves: to, need_kwh: kwh, intake_kw: intake }
}

// The times are whole hours on the clock.
pub fn period(from: Int, to: Int, kw: Int) -> Period {
  Period { from: minute_at(from, 0), to: minute_at(to, 0), kw }
}

pub fn fleet_of(buses: [Bus]) -> Fleet {
  var fleet = Fleet()
  for one in buses {
    fleet.add(one) catch _ { panic("{one.name} can't join the fleet") }
  }

  fleet
}

pub fn depot_of(
  yard: Yard,
  buses: [Bus],
  policy: Policy = Policy {},
  limits: Limits = Limits {},
) -> Depot {
  Depot { yard, fleet: fleet_of(buses), policy, limits }
}

// The same depot, with these choices for one of its buses.
pub fn choose(depot: Depot, name: Str, bay: BayNumber? = none, post: PostNumber? = none) -> Depot {
  buses = depot.fleet.buses.map(it => {
    if it.name == name { Bus { ..it, chosen_bay: bay, chosen_post: post } } else { it }
  })

  Depot { ..depot, fleet: fleet_of(buses) }
}

pub fn choices_in(depot: Depot) -> List<(BayNumber?, PostNumber?)> {
  depot.fleet.buses.map(it => (it.chosen_bay, it.chosen_post))
}
