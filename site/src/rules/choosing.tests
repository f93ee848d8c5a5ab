// How the matching follows the planner's choices.
import random
import ../testing/builders { bay, bus, choose, depot_of, post, yard_of }
import ../testing/nights { night_of }
import ../testing/random_depots { random_buses, random_row, with_random_choices }
import ./charging { Policy, charge }
import ./depot { Depot }
import ./fleet { Bus, Socket }
import ./night { Night, search_seats }
import ./pieces { BayNumber, PostNumber }
import ./reach { Reach }
import ./samples { Sample }
import ./seating { Seat }
import ./sharing { Sharing }

// The numbers of each bus's bay and post, in the order that the buses leave.
fn places(depot: Depot) -> List<(BayNumber?, PostNumber?)> {
  night = night_of(depot)
  night.berths.map(berth => {
    (berth?.bay.number, (berth?.connection).map(it => night.posts[it.post].number))
  })
}

// Post B reaches only Bay 3. No piece's number is its place in the yard's lists.
const yard = yard_of([bay(7, 300, 100, body: :articulated), bay(3, 100, 100), post(2, 115, 90)])

test "a chosen bay is given, though a cable reaches only the other" {
  expect places(choose(depot_of(yard, [bus("a", 22, 5, 100)]), "a", bay: 7)) == [(7, none)]
}

test "a chosen post is given, though that leaves another bus without a bay" {
  swapped = yard_of([bay(7, 300, 100), bay(3, 100, 100, body: :articulated), post(2, 115, 90)])
  depot = depot_of(swapped, [bus("a", 22, 5, 10), bus("b", 22, 6, 300, body: :articulated)])
  expect places(depot) == [(7, none), (3, 2)]
  expect places(choose(depot, "a", post: 2)) == [(3, 2), (none, none)]
}

test "a bay isn't kept for a bus that's too long for it, and that bus gets no other" {
  depot = depot_of(yard, [bus("a", 22, 5, 300, body: :articulated), bus("b", 22, 6, 10)])
  expect places(choose(depot, "a", bay: 3)) == [(none, none), (3, 2)]
}

test "of two buses that choose one bay, one parks there and the other gets none" {
  depot = depot_of(yard, [bus("a", 22, 5, 10), bus("b", 22, 6, 300)])
  both = choose(choose(depot, "a", bay: 3), "b", bay: 3)
  expect places(both) == [(none, none), (3, 2)]
  expect places(choose(both, "a", bay: 3, post: 2)) == [(3, 2), (none, none)]
}

test "one bus's chosen post doesn't take another's chosen bay" {
  depot = depot_of(yard, [bus("a", 22, 5, 300), bus("b", 22, 6, 10)])
  expect places(choose(choose(depot, "a", post: 2), "b", bay: 3)) == [(7, none), (3, 2)]
}

fn night_bus(name: Str, leaves: Int, socket: Socket = :nose, post: PostNumber? = none) -> Bus {
  Bus { ..bus(name, 22, leaves, 200, socket: socket, intake: 100), chosen_post: post }
}

// The names of the buses that are parked and matched to this post.
fn buses_at(night: Night, number: PostNumber) -> List<Text> {
  night.stations[number - 1].buses.map(it => it.name).sorted()
}

test "a bus isn't left outside while a bay at its chosen post can be freed" {
  bays = List.filled_by(8, i => {
    x = [100, 300, 220, 20, 140, 260, 60, 180][i]
    bay(i + 1, x, 40, heading: if i == 0 { :south } else { :north })
  })

  var row = yard_of(
    bays + [post(1, 40, 245, kw: 150, cables: 1, length: 120), post(2, 130, 20, kw: 150, cables: 1)]
  )
  row.resize(400, 280)
  night = night_of(depot_of(row, [
    night_bus("1", 8, socket: :front_left, post: 2),
    night_bus("2", 7, socket: :front_left, post: 2),
    night_bus("3", 6, socket: :front_right, post: 1),
    night_bus("4", 6, socket: :rear_left),
    night_bus("5", 6),
    night_bus("6", 7),
    night_bus("7", 6, post: 2),
    night_bus("8", 6),
    night_bus("9", 6),
  ]))
  expect ["1", "2", "7"].all(name => buses_at(night, 2).has(name))
  expect not buses_at(night, 1).has("3")
  expect night.berths.count(berth => berth is none) == 1
}

test "a long bus isn't left outside while a short one at its chosen post could move over" {
  bays = List.filled_by(9, i => {
    bay(i + 1, 20 + 40 * i, 40, body: if i == 1 or i == 5 { :articulated } else { :rigid })
  })

  var row =
    yard_of(bays + [post(1, 10, 30, kw: 150, length: 200), post(2, 210, 20, kw: 150, cables: 1)])
  row.resize(400, 280)
  night = night_of(depot_of(row, [
    night_bus("1", 6, post: 1),
    night_bus("2", 6),
    night_bus("3", 6, post: 1),
    night_bus("4", 5, socket: :tail, post: 2),
    Bus { ..night_bus("5", 8), body: :articulated, need_kwh: 400 },
    night_bus("6", 5, post: 2),
    night_bus("7", 6, post: 1),
    Bus { ..night_bus("8", 6), body: :articulated },
    night_bus("9", 6, post: 1),
  ]))
  expect night.berths.all(berth => berth is not none)
  expect ["1", "3", "7", "9"].all(name => buses_at(night, 1).has(name))
  expect buses_at(night, 2).has("6") and not buses_at(night, 2).has("4")
}

// The rest of this file compares the search with plain models, which are written from the ticket.
fn allowed_seats(depot: Depot) -> List<List<Seat>> {
  (buses, bays, posts) = (depot.buses_by_departure(), depot.yard.bays(), depot.yard.posts())
  reach = Reach(depot.yard)
  buses.map(one => {
    var seats = List<Seat>()
    for b, place in bays {
      takers = buses.filter(it => it.chosen_bay == some(place.number) and place.fits(it.body))
      is_open = one.chosen_bay is none and takers.is_empty() and place.fits(one.body)
      if not is_open and not takers.has(one) { continue }
      seats.push(Seat { bay: b, post: none })
      for p, charger_post in posts {
        is_wanted = one.chosen_post is none or one.chosen_post == some(charger_post.number)
        if is_wanted and reach.route(p, b, one.socket) is not none {
          seats.push(Seat { bay: b, post: p })
        }
      }
    }

    seats
  })
}

// The buses without their chosen post, those with no bay, the missing energy, and the short buses.
fn score(depot: Depot, buses: [Bus], seats: [Seat?]) -> (Int, Int, Int, Int) {
  all = List.filled_by(seats.size, i => i)
  var missing = buses.map(it => it.need())
  for p, charger_post in depot.yard.posts() {
    group = all.filter(i => seats[i]?.post == some(p))
    for k, lack in charge(charger_post.charger, group.map(i => buses[i]), depot.policy).missing {
      missing[group[k]] = lack
    }
  }

  unmet = all.count(i => buses[i].chosen_post is not none and seats[i]?.post is none)
  (unmet, seats.count(seat => seat is none), missing.sum(), missing.count(lack => lack > 0))
}

// It may have a bay too few or one to spare.
fn chosen_row(seed: Int, count: Int) -> Depot {
  row = random_row(seed, bays: count - 1 + seed % 3, posts: 2 + seed / 4 % 3)
  policy = Policy { sharing: Sharing.all[seed / 12 % 2], has_crew: seed / 24 % 2 == 0 }
  buses = random_buses(seed, count).map(it => {
    if seed % 2 == 0 { Bus { ..it, socket: Socket.all[Int(it.socket) % 3] } } else { it }
  })

  with_random_choices(depot_of(row, buses, policy: policy), seed)
}

// Checks that the search gave each bus a seat that's allowed, and returns its score.
fn found_score(depot: Depot) -> (Int, Int, Int, Int) {
  (seats, allowed) = (search_seats(depot, Reach(depot.yard)).1.seats, allowed_seats(depot))
  for i, seat in seats {
    if seat is some(given) { expect allowed[i].has(given) }
  }

  score(depot, depot.buses_by_departure(), seats)
}

test "in small depots, the search does as well round the choices as trying everything" {
  set_time_limit(2m)
  seed = each(0..300)
  depot = chosen_row(seed, 3 + seed % 4)
  var seatings: List<List<Seat?>> = [[]]
  for seats in allowed_seats(depot) {
    seatings = seatings.flat_map(start => {
      free = seats.filter(seat => not start.any(other => other?.bay == some(seat.bay)))
      [start + [none]] + free.map(seat => start + [some(seat)])
    })
  }

  // No bay counts in a score, so it's worked out once for each way of using the posts.
  ways = Set.of(seatings.map(way => way.map(seat => seat.map(it => Seat { ..it, bay: 0 }))))
  buses = depot.buses_by_departure()
  var best = score(depot, buses, seatings[0])
  for way in ways { best = min(best, score(depot, buses, way)) }
  expect found_score(depot) == best
}

// The model keeps the least (unmet, unparked) for each set of bays that the buses so far could
// take.
test "in larger depots, it meets as many choices as can be, and then parks as many buses" {
  set_time_limit(2m)
  seed = each(0..120)
  depot = chosen_row(seed, 9 + seed % 5)
  allowed = allowed_seats(depot)
  var least = Map<u64, (Int, Int)>()
  least[0] = (0, 0)
  for i, one in depot.buses_by_departure() {
    at_stake = if one.chosen_post is none { 0 } else { 1 }
    var next = Map<u64, (Int, Int)>()
    for taken, (unmet, unparked) in least {
      var steps = [(taken, (unmet + at_stake, unparked + 1))].list()
      for seat in allowed[i] {
        bit = u64(1) << seat.bay
        unmet_there = if seat.post is none { unmet + at_stake } else { unmet }
        if (taken & bit) == 0 { steps.push((taken | bit, (unmet_there, unparked))) }
      }

      for (bays, count) in steps { next[bays] = min(count, next.get(bays) else count) }
    }

    least = next
  }

  (unmet, unparked, _, _) = found_score(depot)
  expect some((unmet, unparked)) == least.values().min()
}

// Each bus in turn is dealt a free seat that has a cable, so there's a way to meet every choice.
test "in a depot of 48, every choice is met when there's a way to" {
  set_time_limit(2m)
  seed = each(0..8)
  var rng = random.new(u64(seed)), depot = Sample.city.depot(), dealt = List<Int>()
  (reach, posts) = (Reach(depot.yard), depot.yard.posts())
  for one in copy depot.fleet.buses {
    free = reach.seats_for(one).filter(seat => seat.post is not none and not dealt.has(seat.bay))
    if free.is_empty() { continue }
    seat = free[rng.below(free.size)]
    dealt.push(seat.bay)
    its_bay = if rng.below(8) < seed { some(reach.bays[seat.bay].number) } else { none }
    depot = choose(depot, one.name, bay: its_bay, post: posts[try seat.post].number)
  }

  expect dealt.size >= 40 and found_score(depot).0 == 0
}

// Whether buses could change bays so as to meet more choices, or as many and park more. A matching
// is the best just if there's no ring of moves that gains, which Floyd and Warshall's search finds.
fn can_be_bettered(depot: Depot, seats: [Seat?]) -> Bool {
  (buses, allowed) = (depot.buses_by_departure(), allowed_seats(depot))

  // The buses come first, then the bays, and last the street, through which a chain becomes a ring.
  street = buses.size + depot.yard.bays().size
  var gain = List.filled(street + 1, List<Int?>.filled(street + 1, none))
  for i, one in buses {
    worth = List.filled_by(street - buses.size, b => {
      is_met = allowed[i].any(seat => seat.bay == b and seat.post is not none)
      if one.chosen_post is not none and is_met { 1001 } else { 1 }
    })

    for seat in allowed[i] { gain[i][buses.size + seat.bay] = worth[seat.bay] }
    if seats[i] is some(seat) {
      has_its_post = one.chosen_post is not none and seat.post is not none
      gain[buses.size + seat.bay][i] = if has_its_post { -1001 } else { -1 }
      gain[i][street] = 0
    } else {
      gain[street][i] = 0
    }
  }

  for b in 0..street - buses.size {
    is_taken = seats.any(seat => seat?.bay == some(b))
    if is_taken { gain[street][buses.size + b] = 0 } else { gain[buses.size + b][street] = 0 }
  }

  for via in 0..=street {
    for from in 0..=street {
      first = gain[from][via] else continue
      for to in 0..=street {
        both = first + (gain[via][to] else continue)
        if from == to and both > 0 { return true }
        gain[from][to] = max(both, gain[from][to] else both)
      }
    }
  }

  false
}

test "the model sees a bus that could be parked, and a choice that could be met" {
  depot = choose(depot_of(yard, [bus("a", 22, 5, 10), bus("b", 22, 6, 10)]), "a", post: 2)
  (far, near, plugged) =
    (Seat { bay: 0, post: none }, Seat { bay: 1, post: none }, Seat { bay: 1, post: 0 })
  expect not can_be_bettered(depot, [plugged, far])
  worse: List<List<Seat?>> = [[plugged, none], [near, far], [far, plugged], [none, far]]
  for seats in worse { expect can_be_bettered(depot, seats) }
}

// Much the same buses compete for too few bays, and nearly all have a chosen post.
fn contested_row(seed: Int) -> Depot {
  var rng = random.new(u64(seed))
  count = 16 + seed % 21
  row = random_row(seed, bays: count - seed % 5 * count / 8, posts: count / 2)
  posts = row.posts()
  buses = random_buses(seed, count).map(it => Bus {
    ..night_bus(it.name, 5 + rng.below(4), socket: it.socket),
    body: if seed % 2 == 0 { it.body } else { :rigid },
    chosen_post: posts.get(rng.below(posts.size + 1))?.number,
  })

  depot_of(row, buses)
}

fn chosen_city(seed: Int) -> Depot {
  var city = Sample.city.depot()
  for i in 0..seed % 13 {
    city.fleet.add(Bus { ..city.fleet.buses[i], name: "{549 + i}" })
  }

  with_random_choices(city, seed)
}

test "at any size, no other matching meets more choices, or meets as many and parks more buses" {
  set_time_limit(3m)
  depot = if each(true, false) { contested_row(each(0..400)) } else { chosen_city(each(0..26)) }
  expect not can_be_bettered(depot, search_seats(depot, Reach(depot.yard)).1.seats)
}
