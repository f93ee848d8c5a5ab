// Short ways to build the pieces, yards and buses that tests need.
import random
import ./charging { Policy }
import ./depot { Depot, Fleet }
import ./fleet { Body, Bus, Socket, minute_at }
import ./limits { Limits, Period }
import ./night { Night }
import ./pieces { Bay, BayNumber, Charger, Heading, Lane, Piece, Post, PostNumber }
import ./reach { Reach }
import ./samples { Sample }
import ./sharing { Sharing }
import ./yard { Yard }

pub fn bay(number: Int, x: Int, y: Int, heading: Heading = :north, body: Body = :rigid) -> Piece {
  :bay(Bay { number, x, y, heading, body })
}

pub fn post(
  number: Int,
  x: Int,
  y: Int,
  kw: Int = 100,
  cables: Int = 2,
  length: Int = 80,
) -> Piece {
  :post(Post { number, x, y, charger: Charger { rated_kw: kw, cables, cable_length: length } })
}

pub fn lane(number: Int, x: Int, y: Int, width: Int, depth: Int) -> Piece {
  :lane(Lane { number, x, y, width, depth })
}

// The yard is 40 m by 30 m.
pub fn yard_of(pieces: [Piece]) -> Yard {
  var yard = Yard(400, 300)
  for piece in pieces {
    yard.put(piece) catch _ { panic("{piece.name()} doesn't fit") }
  }

  yard
}

// Pieces that land on one another are left out, so there may be fewer than were asked for.
pub fn random_yard(seed: Int, bays: Int, posts: Int) -> Yard {
  var rng = random.new(u64(seed))
  var yard = yard_of([lane(1, 5 * rng.below(20), 5 * rng.below(50), 20 + 5 * rng.below(30), 30)])
  for _ in 0..8 {
    for number in 1..=bays {
      (heading, body) = (Heading.all[rng.below(4)], Body.all[rng.below(4) / 3])
      piece = bay(number, 5 * rng.below(36), 5 * rng.below(36), heading: heading, body: body)
      if yard.objection_to(piece) is none { yard = yard_of(yard.pieces + [piece]) }
    }

    for number in 1..=posts {
      (x, y) = (40 + 5 * rng.below(36), 40 + 5 * rng.below(36))
      (kw, cables, length) = (30 + rng.below(90), 1 + rng.below(3), 60 + rng.below(140))
      piece = post(number, x, y, kw: kw, cables: cables, length: length)
      if yard.objection_to(piece) is none { yard = yard_of(yard.pieces + [piece]) }
    }
  }

  yard
}

// The bays stand side by side, with the posts at their ends, so that buses compete for both.
pub fn random_row(seed: Int, bays: Int, posts: Int) -> Yard {
  var rng = random.new(u64(seed))
  var yard = Yard(max(200, 40 + 40 * bays), 300)
  for number in 1..=bays {
    (heading, body) = ([Heading.north, :south][rng.below(2)], Body.all[rng.below(4) / 3])
    piece = bay(number, 40 * number - 20, 40, heading: heading, body: body)
    yard.put(piece) catch _ { panic("a row's bays are apart") }
  }

  for number in 1..=posts {
    (x, y) = (10 + rng.below(yard.width - 20), [20, 30, 180][rng.below(3)])
    (kw, cables, length) = (30 + rng.below(120), 1 + rng.below(3), 60 + rng.below(140))
    yard.put(post(number, x, y, kw: kw, cables: cables, length: length)) catch _ { continue }
  }

  yard
}

// The times are whole hours on the clock.
pub fn bus(
  name: Str,
  arrives: Int,
  leaves: Int,
  kwh: Int,
  socket: Socket = :nose,
  body: Body = :rigid,
  intake: Int = 150,
) -> Bus {
  (from, to) = (minute_at(arrives, 0), minute_at(leaves, 0))
  Bus { name, body, socket, arrives: from, leaves: to, need_kwh: kwh, intake_kw: intake }
}

pub fn random_buses(seed: Int, count: Int) -> List<Bus> {
  var rng = random.new(u64(seed) + 1000)
  var buses = List<Bus>()
  for number in 1..=count {
    arrives = 360 + rng.below(420)
    buses.push(Bus {
      name: "{number}",
      body: Body.all[rng.below(6) / 5],
      socket: Socket.all[rng.below(6)],
      arrives,
      leaves: arrives + 60 + rng.below(540),
      need_kwh: 20 + rng.below(300),
      intake_kw: 30 + rng.below(120),
    })
  }

  buses
}

// The times are whole hours on the clock.
pub fn period(from: Int, to: Int, kw: Int) -> Period {
  Period { from: minute_at(from, 0), to: minute_at(to, 0), kw }
}

pub fn fleet_of(buses: [Bus]) -> Fleet {
  var fleet = Fleet()
  for one in buses {
    fleet.add(one) catch _ { panic("{one.name} can't join the fleet") }
  }

  fleet
}

pub fn depot_of(
  yard: Yard,
  buses: [Bus],
  policy: Policy = Policy {},
  limits: Limits = Limits {},
) -> Depot {
  Depot { yard, fleet: fleet_of(buses), policy, limits }
}

// The same depot, with these choices for one of its buses.
pub fn choose(depot: Depot, name: Str, bay: BayNumber? = none, post: PostNumber? = none) -> Depot {
  buses = depot.fleet.buses.map(it => {
    if it.name == name { Bus { ..it, chosen_bay: bay, chosen_post: post } } else { it }
  })

  Depot { ..depot, fleet: fleet_of(buses) }
}

// About a third of the buses get a bay, and half a post, with no thought of whether those suit
// them.
pub fn with_random_choices(depot: Depot, seed: Int) -> Depot {
  var rng = random.new(u64(seed) + 3000)
  (bays, posts) = (depot.yard.bays(), depot.yard.posts())
  var chosen = copy depot
  for one in depot.fleet.buses {
    its_bay = bays.get(rng.below(3 * bays.size + 1))?.number
    its_post = posts.get(rng.below(2 * posts.size + 1))?.number
    chosen = choose(chosen, one.name, bay: its_bay, post: its_post)
  }

  chosen
}

pub fn choices_in(depot: Depot) -> List<(BayNumber?, PostNumber?)> {
  depot.fleet.buses.map(it => (it.chosen_bay, it.chosen_post))
}

pub fn night_of(depot: Depot) -> Night { Night(depot, Reach(depot.yard)) }

// Its limits often bind. In half of these rows, many buses leave at the same time.
pub fn limited_row(seed: Int) -> Depot {
  var rng = random.new(u64(seed) + 2000)
  buses = random_buses(seed, 7).map(it => {
    leaves = if seed / 4 % 2 == 0 { it.leaves } else { it.leaves.ceil_div(180) * 180 }
    Bus { ..it, socket: Socket.all[Int(it.socket) % 3], leaves }
  })

  var limits = Limits { site_kw: if seed % 3 == 0 { none } else { 1 + rng.below(200) } }
  for _ in 0..rng.below(4) {
    from = 300 + rng.below(600)
    limits.periods.push(Period {
      from,
      to: from + 1 + rng.below(400),
      kw: max(0, rng.below(160) - 40),
    })
  }

  policy = Policy { sharing: Sharing.all[seed % 2], has_crew: seed % 4 < 2 }
  depot_of(random_row(seed, bays: 7, posts: 3), buses, policy: policy, limits: limits)
}

// Hands out a kilowatt at a time, to the buses that haven't had their `most`.
fn hand_out(kilowatts: Int, most: [Int], buses: [Bus], sharing: Sharing) -> List<Int> {
  var kw = most.map(_ => 0)
  for _ in 0..kilowatts {
    hungry = List.filled_by(most.size, i => i).filter(i => kw[i] < most[i])
    next = hungry.min_by(i => {
      (if sharing is :evenly { kw[i] } else { 0 }, buses[i].leaves, buses[i].name[..])
    }) else break

    kw[next] += 1
  }

  kw
}

// A plain model of what each bus gets in each minute. It takes only the matching from the page.
pub fn plain_night(depot: Depot) -> List<List<Int>> {
  (matched, policy) = (night_of(Depot { ..depot, limits: Limits {} }), depot.policy)
  buses = matched.buses
  var missing = buses.map(it => it.need_kwh * 60), minutes_full = buses.map(_ => 0)
  var plugged = matched.posts.map(_ => List<Int>()), night = List<List<Int>>()
  for now in 0..1440 {
    needs_cable = List.filled_by(buses.size, i => {
      buses[i].arrives <= now < buses[i].leaves and not (policy.has_crew and minutes_full[i] >= 10)
    })

    var kw = buses.map(_ => 0)
    for p, edit on_cables in plugged {
      charger = matched.posts[p].charger
      on_cables.retain(i => needs_cable[i])
      for i, berth in matched.berths {
        is_waiting = berth?.connection?.post == some(p) and needs_cable[i] and not on_cables.has(i)
        if is_waiting and on_cables.size < charger.cables { on_cables.push(i) }
      }

      var most = buses.map(_ => 0)
      for i in on_cables { most[i] = min(buses[i].intake_kw, missing[i]) }
      for i, given in hand_out(charger.rated_kw, most, buses, policy.sharing) { kw[i] += given }
    }

    var limit: Int = depot.limits.site_kw else 1_000_000
    for hours in depot.limits.periods {
      if hours.from <= now and now < hours.to and hours.kw < limit { limit = hours.kw }
    }

    if kw.sum() > limit { kw = hand_out(limit, kw, buses, policy.sharing) }
    for i in 0..buses.size {
      if missing[i] == 0 { minutes_full[i] += 1 }
      missing[i] -= kw[i]
    }

    night.push(kw)
  }

  night
}

// City works with every other post gone, 14 m cables on the rest, and a night crew.
pub fn thinned_city() -> Depot {
  var depot = Sample.city.depot()
  for it in depot.yard.posts() {
    depot.yard.put(post(it.number, it.x, it.y, kw: 150, cables: 4, length: 140)) catch _ {
      panic("the post stays where it was")
    }

    if it.number % 2 == 0 { depot.remove_piece(:post(it)) }
  }

  Depot { ..depot, policy: Policy { has_crew: true } }
}

// Two rows of 30 bays, with eight posts between them, for 60 buses and a night crew.
pub fn long_rows() -> Depot {
  pieces = List.filled_by(30, i => bay(i + 1, 20 + 40 * i, 20, heading: :south))
    + List.filled_by(30, i => bay(i + 31, 20 + 40 * i, 190))
    + List.filled_by(8, i => post(i + 1, 95 + 150 * i, 170, kw: 150, length: 140))
  var yard = Yard(1240, 340)
  for piece in pieces {
    yard.put(piece) catch _ { panic("{piece.name()} doesn't fit") }
  }

  buses = Sample.city.depot().fleet.buses
  copies = List.filled_by(12, i => Bus { ..buses[i], name: "{549 + i}" })
  depot_of(yard, buses + copies, policy: Policy { has_crew: true })
}
