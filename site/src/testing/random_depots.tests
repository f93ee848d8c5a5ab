// Yards, buses and depots that a seed repeats.
import random
import ../rules/charging { Policy }
import ../rules/depot { Depot }
import ../rules/fleet { Body, Bus, Socket }
import ../rules/limits { Limits, Period }
import ../rules/pieces { Heading }
import ../rules/sharing { Sharing }
import ../rules/yard { Yard }
import ./builders { bay, choose, depot_of, lane, post, yard_of }

// Pieces that land on one another are left out, so there may be fewer than were asked for.
pub fn random_yard(seed: Int, bays: Int, posts: Int) -> Yard {
  var rng = random.new(u64(seed))
  var yard = yard_of([lane(1, 5 * rng.below(20), 5 * rng.below(50), 20 + 5 * rng.below(30), 30)])
  for _ in 0..8 {
    for number in 1..=bays {
      (heading, body) = (Heading.all[rng.below(4)], Body.all[rng.below(4) / 3])
      piece = bay(number, 5 * rng.below(36), 5 * rng.below(36), heading: heading, body: body)
      if yard.objection_to(piece) is none { yard = yard_of(yard.pieces + [piece]) }
    }

    for number in 1..=posts {
      (x, y) = (40 + 5 * rng.below(36), 40 + 5 * rng.below(36))
      (kw, cables, length) = (30 + rng.below(90), 1 + rng.below(3), 60 + rng.below(140))
      piece = post(number, x, y, kw: kw, cables: cables, length: length)
      if yard.objection_to(piece) is none { yard = yard_of(yard.pieces + [piece]) }
    }
  }

  yard
}

// The bays stand side by side, with the posts at their ends, so that buses compete for both.
pub fn random_row(seed: Int, bays: Int, posts: Int) -> Yard {
  var rng = random.new(u64(seed))
  var yard = Yard(max(200, 40 + 40 * bays), 300)
  for number in 1..=bays {
    (heading, body) = ([Heading.north, :south][rng.below(2)], Body.all[rng.below(4) / 3])
    piece = bay(number, 40 * number - 20, 40, heading: heading, body: body)
    yard.put(piece) catch _ { panic("a row's bays are apart") }
  }

  for number in 1..=posts {
    (x, y) = (10 + rng.below(yard.width - 20), [20, 30, 180][rng.below(3)])
    (kw, cables, length) = (30 + rng.below(120), 1 + rng.below(3), 60 + rng.below(140))
    yard.put(post(number, x, y, kw: kw, cables: cables, length: length)) catch _ { continue }
  }

  yard
}

pub fn random_buses(seed: Int, count: Int) -> List<Bus> {
  var rng = random.new(u64(seed) + 1000)
  var buses = List<Bus>()
  for number in 1..=count {
    arrives = 360 + rng.below(420)
    buses.push(Bus {
      name: "{number}",
      body: Body.all[rng.below(6) / 5],
      socket: Socket.all[rng.below(6)],
      arrives,
      leaves: arrives + 60 + rng.below(540),
      need_kwh: 20 + rng.below(300),
      intake_kw: 30 + rng.below(120),
    })
  }

  buses
}

// Any four seeds in a row give all four policies.
pub fn policy_for(seed: Int) -> Policy {
  Policy { sharing: Sharing.all[seed % 2], has_crew: seed % 4 < 2 }
}

// Its socket is at the nose or on either side of the front, where more posts reach it.
pub fn with_front_socket(one: Bus) -> Bus { Bus { ..one, socket: Socket.all[Int(one.socket) % 3] } }

// A row for `count` buses, which may have a bay too few or one to spare.
pub fn row_depot(seed: Int, count: Int, posts: Int, policy: Policy = Policy {}) -> Depot {
  yard = random_row(seed, bays: count - 1 + seed % 3, posts: posts)
  depot_of(yard, random_buses(seed, count), policy: policy)
}

// It has 2 to 4 posts, and any 48 seeds in a row try each number with each policy.
pub fn varied_row(seed: Int, count: Int) -> Depot {
  policy = Policy { sharing: Sharing.all[seed / 12 % 2], has_crew: seed / 24 % 2 == 0 }
  row_depot(seed, count, posts: 2 + seed / 4 % 3, policy: policy)
}

// About a third of the buses get a bay, and half a post, with no thought of whether those suit
// them.
pub fn with_random_choices(depot: Depot, seed: Int) -> Depot {
  var rng = random.new(u64(seed) + 3000)
  (bays, posts) = (depot.yard.bays(), depot.yard.posts())
  var chosen = copy depot
  for one in depot.fleet.buses {
    its_bay = bays.get(rng.below(3 * bays.size + 1))?.number
    its_post = posts.get(rng.below(2 * posts.size + 1))?.number
    chosen = choose(chosen, one.name, bay: its_bay, post: its_post)
  }

  chosen
}

// Its limits often bind. In half of these rows, many buses leave at the same time.
pub fn limited_row(seed: Int) -> Depot {
  var rng = random.new(u64(seed) + 2000)
  buses = random_buses(seed, 7).map(it => {
    leaves = if seed / 4 % 2 == 0 { it.leaves } else { it.leaves.ceil_div(180) * 180 }
    Bus { ..with_front_socket(it), leaves }
  })

  var limits = Limits { site_kw: if seed % 3 == 0 { none } else { 1 + rng.below(200) } }
  for _ in 0..rng.below(4) {
    from = 300 + rng.below(600)
    limits.periods.push(Period {
      from,
      to: from + 1 + rng.below(400),
      kw: max(0, rng.below(160) - 40),
    })
  }

  depot_of(random_row(seed, bays: 7, posts: 3), buses, policy: policy_for(seed), limits: limits)
}
