// How the matching follows the planner's choices.
import random
import ../testing/builders { bay, bus, choose, depot_of, fleet_of, post, yard_of }
import ../testing/nights { night_of, seating_in }
import ../testing/plain_matching { allowed_seats, can_be_bettered, expect_the_best, score }
import ../testing/random_depots {
  random_buses, random_row, varied_row, with_front_socket, with_random_choices,
}
import ./depot { Depot }
import ./fleet { Bus, Socket }
import ./night { Night }
import ./pieces { BayNumber, PostNumber }
import ./reach { Reach }
import ./samples { Sample }
import ./seating { Seat }

// The numbers of each bus's bay and post, in the order that the buses leave.
fn places(depot: Depot) -> List<(BayNumber?, PostNumber?)> {
  night = night_of(depot)
  night.berths.map(berth => {
    (berth?.bay.number, (berth?.connection).map(it => night.posts[it.post].number))
  })
}

// Post B reaches only Bay 3. No piece's number is its place in the yard's lists.
const yard = yard_of([bay(7, 300, 100, body: :articulated), bay(3, 100, 100), post(2, 115, 90)])

test "a chosen bay is given, though a cable reaches only the other" {
  expect places(choose(depot_of(yard, [bus("a", 22, 5, 100)]), "a", bay: 7)) == [(7, none)]
}

test "a chosen post is given, though that leaves another bus without a bay" {
  swapped = yard_of([bay(7, 300, 100), bay(3, 100, 100, body: :articulated), post(2, 115, 90)])
  depot = depot_of(swapped, [bus("a", 22, 5, 10), bus("b", 22, 6, 300, body: :articulated)])
  expect places(depot) == [(7, none), (3, 2)]
  expect places(choose(depot, "a", post: 2)) == [(3, 2), (none, none)]
}

test "a bay isn't kept for a bus that's too long for it, and that bus gets no other" {
  depot = depot_of(yard, [bus("a", 22, 5, 300, body: :articulated), bus("b", 22, 6, 10)])
  expect places(choose(depot, "a", bay: 3)) == [(none, none), (3, 2)]
}

test "of two buses that choose one bay, one parks there and the other gets none" {
  depot = depot_of(yard, [bus("a", 22, 5, 10), bus("b", 22, 6, 300)])
  both = choose(choose(depot, "a", bay: 3), "b", bay: 3)
  expect places(both) == [(none, none), (3, 2)]
  expect places(choose(both, "a", bay: 3, post: 2)) == [(3, 2), (none, none)]
}

test "one bus's chosen post doesn't take another's chosen bay" {
  depot = depot_of(yard, [bus("a", 22, 5, 300), bus("b", 22, 6, 10)])
  expect places(choose(choose(depot, "a", post: 2), "b", bay: 3)) == [(7, none), (3, 2)]
}

fn night_bus(name: Str, leaves: Int, socket: Socket = :nose, post: PostNumber? = none) -> Bus {
  Bus { ..bus(name, 22, leaves, 200, socket: socket, intake: 100), chosen_post: post }
}

// The names of the buses that are parked and matched to this post.
fn buses_at(night: Night, number: PostNumber) -> List<Text> {
  night.stations[number - 1].buses.map(it => it.name).sorted()
}

test "a bus isn't left outside while a bay at its chosen post can be freed" {
  bays = List.filled_by(8, i => {
    x = [100, 300, 220, 20, 140, 260, 60, 180][i]
    bay(i + 1, x, 40, heading: if i == 0 { :south } else { :north })
  })

  var row = yard_of(
    bays + [post(1, 40, 245, kw: 150, cables: 1, length: 120), post(2, 130, 20, kw: 150, cables: 1)]
  )
  row.resize(400, 280)
  night = night_of(depot_of(row, [
    night_bus("1", 8, socket: :front_left, post: 2),
    night_bus("2", 7, socket: :front_left, post: 2),
    night_bus("3", 6, socket: :front_right, post: 1),
    night_bus("4", 6, socket: :rear_left),
    night_bus("5", 6),
    night_bus("6", 7),
    night_bus("7", 6, post: 2),
    night_bus("8", 6),
    night_bus("9", 6),
  ]))
  expect ["1", "2", "7"].all(name => buses_at(night, 2).has(name))
  expect not buses_at(night, 1).has("3")
  expect night.berths.count(berth => berth is none) == 1
}

test "a long bus isn't left outside while a short one at its chosen post could move over" {
  bays = List.filled_by(9, i => {
    bay(i + 1, 20 + 40 * i, 40, body: if i == 1 or i == 5 { :articulated } else { :rigid })
  })

  var row =
    yard_of(bays + [post(1, 10, 30, kw: 150, length: 200), post(2, 210, 20, kw: 150, cables: 1)])
  row.resize(400, 280)
  night = night_of(depot_of(row, [
    night_bus("1", 6, post: 1),
    night_bus("2", 6),
    night_bus("3", 6, post: 1),
    night_bus("4", 5, socket: :tail, post: 2),
    Bus { ..night_bus("5", 8), body: :articulated, need_kwh: 400 },
    night_bus("6", 5, post: 2),
    night_bus("7", 6, post: 1),
    Bus { ..night_bus("8", 6), body: :articulated },
    night_bus("9", 6, post: 1),
  ]))
  expect night.berths.all(berth => berth is not none)
  expect ["1", "3", "7", "9"].all(name => buses_at(night, 1).has(name))
  expect buses_at(night, 2).has("6") and not buses_at(night, 2).has("4")
}

// In half of these rows, the buses compete for the posts at their fronts.
fn chosen_row(seed: Int, count: Int) -> Depot {
  var depot = varied_row(seed, count)
  if seed % 2 == 0 {
    depot.fleet = fleet_of(depot.fleet.buses.map(with_front_socket))
  }

  with_random_choices(depot, seed)
}

// Checks that the search gave each bus a seat that's allowed, and returns its score.
fn found_score(depot: Depot) -> (Int, Int, Int, Int) {
  (seats, allowed) = (seating_in(depot).seats, allowed_seats(depot))
  for i, seat in seats {
    if seat is some(given) { expect allowed[i].has(given) }
  }

  score(depot, seats)
}

test "in small depots, the search does as well round the choices as trying everything" {
  set_time_limit(2m)
  seed = each(0..300)
  depot = chosen_row(seed, 3 + seed % 4)
  expect_the_best(depot, seating_in(depot).seats)
}

// The model keeps the least (unmet, unparked) for each set of bays that the buses so far could
// take.
test "in larger depots, it meets as many choices as can be, and then parks as many buses" {
  set_time_limit(2m)
  seed = each(0..120)
  depot = chosen_row(seed, 9 + seed % 5)
  allowed = allowed_seats(depot)
  var least = Map<u64, (Int, Int)>()
  least[0] = (0, 0)
  for i, one in depot.buses_by_departure() {
    at_stake = if one.chosen_post is none { 0 } else { 1 }
    var next = Map<u64, (Int, Int)>()
    for taken, (unmet, unparked) in least {
      var steps = [(taken, (unmet + at_stake, unparked + 1))].list()
      for seat in allowed[i] {
        bit = u64(1) << seat.bay
        unmet_there = if seat.post is none { unmet + at_stake } else { unmet }
        if (taken & bit) == 0 { steps.push((taken | bit, (unmet_there, unparked))) }
      }

      for (bays, count) in steps { next[bays] = min(count, next.get(bays) else count) }
    }

    least = next
  }

  (unmet, unparked, _, _) = found_score(depot)
  expect some((unmet, unparked)) == least.values().min()
}

// Each bus in turn is dealt a free seat that has a cable, so there's a way to meet every choice.
test "in a depot of 48, every choice is met when there's a way to" {
  set_time_limit(2m)
  seed = each(0..8)
  var rng = random.new(u64(seed)), depot = Sample.city.depot(), dealt = List<Int>()
  (reach, posts) = (Reach(depot.yard), depot.yard.posts())
  for one in copy depot.fleet.buses {
    free = reach.seats_for(one).filter(seat => seat.post is not none and not dealt.has(seat.bay))
    if free.is_empty() { continue }
    seat = free[rng.below(free.size)]
    dealt.push(seat.bay)
    its_bay = if rng.below(8) < seed { some(reach.bays[seat.bay].number) } else { none }
    depot = choose(depot, one.name, bay: its_bay, post: posts[try seat.post].number)
  }

  expect dealt.size >= 40 and found_score(depot).0 == 0
}

test "the model sees a bus that could be parked, and a choice that could be met" {
  depot = choose(depot_of(yard, [bus("a", 22, 5, 10), bus("b", 22, 6, 10)]), "a", post: 2)
  (far, near, plugged) =
    (Seat { bay: 0, post: none }, Seat { bay: 1, post: none }, Seat { bay: 1, post: 0 })
  expect not can_be_bettered(depot, [plugged, far])
  worse: List<List<Seat?>> = [[plugged, none], [near, far], [far, plugged], [none, far]]
  for seats in worse { expect can_be_bettered(depot, seats) }
}

// Much the same buses compete for too few bays, and nearly all have a chosen post.
fn contested_row(seed: Int) -> Depot {
  var rng = random.new(u64(seed))
  count = 16 + seed % 21
  row = random_row(seed, bays: count - seed % 5 * count / 8, posts: count / 2)
  posts = row.posts()
  buses = random_buses(seed, count).map(it => Bus {
    ..night_bus(it.name, 5 + rng.below(4), socket: it.socket),
    body: if seed % 2 == 0 { it.body } else { :rigid },
    chosen_post: posts.get(rng.below(posts.size + 1))?.number,
  })

  depot_of(row, buses)
}

fn chosen_city(seed: Int) -> Depot {
  var city = Sample.city.depot()
  for i in 0..seed % 13 {
    city.fleet.add(Bus { ..city.fleet.buses[i], name: "{549 + i}" })
  }

  with_random_choices(city, seed)
}

test "at any size, no other matching meets more choices, or meets as many and parks more buses" {
  set_time_limit(3m)
  depot = if each(true, false) { contested_row(each(0..400)) } else { chosen_city(each(0..26)) }
  expect not can_be_bettered(depot, seating_in(depot).seats)
}
