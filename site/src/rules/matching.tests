import ../testing/builders { bay, bus, depot_of, post, yard_of }
import ../testing/nights { empty_seating, least_missing_in, seating_in }
import ../testing/plain_matching { expect_the_best, score }
import ../testing/random_depots {
  policy_for, random_buses, random_row, random_yard, row_depot, varied_row, with_random_choices,
}
import ./charging { Policy, charge }
import ./depot { Depot }
import ./fleet { Bus }
import ./night { search_seats }
import ./pieces { Charger }
import ./reach { Reach }
import ./samples { Sample }
import ./yard { Yard }

// The buses have to be in the order that they leave.
fn solve(yard: Yard, buses: [Bus]) -> List<Seat?> { seating_in(depot_of(yard, buses)).seats }

test "a bus gives up the nearest bay to one that has no other" {
  // The post is between the two buses, and reaches both noses but only one left side.
  yard = yard_of([bay(1, 100, 100), bay(2, 135, 100), post(1, 135, 100, length: 40)])
  seats = solve(yard, [bus("a", 22, 5, 100), bus("b", 22, 6, 100, socket: :front_left)])
  expect seats == [some(Seat { bay: 0, post: 0 }), some(Seat { bay: 1, post: 0 })]
}

test "every bus is parked, even if one could be charged by leaving another outside" {
  yard = yard_of([bay(1, 100, 100, body: :articulated), bay(2, 300, 100), post(1, 115, 90)])
  seats = solve(yard, [bus("a", 22, 5, 300), bus("b", 22, 6, 50, body: :articulated)])
  expect seats == [some(Seat { bay: 1, post: none }), some(Seat { bay: 0, post: 0 })]
}

// This calls one chain alone, since a later pass would make up for it.
test "a bus gives up its place at a crowded post, and keeps its bay" {
  charger = Charger { rated_kw: 100, cables: 1, cable_length: 80 }
  var search = Search {
    groups: Groups([bus("a", 22, 5, 100), bus("b", 22, 5, 200)], Policy {}),
    possible_seats: [
      [Seat { bay: 0, post: 0 }, Seat { bay: 0, post: 1 }],
      [Seat { bay: 1, post: 0 }],
    ],
  }

  var seating = Seating(edit search.groups, 2, [charger, charger])
  for index in 0..2 { search.seat(edit seating, index) }
  expect seating.seats == [some(Seat { bay: 0, post: 1 }), some(Seat { bay: 1, post: 0 })]
}

test "in small depots, the search does as well as trying everything" {
  seed = each(0..60)
  yard = random_yard(seed, bays: 4, posts: 3)
  depot = depot_of(yard, random_buses(seed, 4), policy: policy_for(seed))
  expect_the_best(depot, seating_in(depot).seats)
}

// It has 3 to 6 buses.
fn small_row(seed: Int) -> Depot { varied_row(seed, 3 + seed % 4) }

// These are the seeds below 1,500 for which chains and shakes alone leave too much missing.
test "in rows where bumping buses isn't enough, the search still does as well as trying everything" {
  set_time_limit(2m)
  depot = small_row(each(245, 367, 423, 703, 782, 990, 1082))
  expect_the_best(depot, seating_in(depot).seats)
}

// It starts with no bus seated, since a good seating from the chains would hide its mistakes.
test "trying every way finds the best by itself" {
  set_time_limit(2m)
  depot = small_row(each(0..96))
  (buses, reach) = (depot.buses_by_departure(), Reach(depot.yard))
  var groups = Groups(buses, depot.policy)
  empty = empty_seating(edit groups, depot.yard)
  (found, is_exact) = try_every_way(edit groups, buses.map(it => reach.seats_for(it)), empty, empty)
  expect is_exact
  expect_the_best(depot, found.seats)
}

// The post gives 200 kWh before they leave, so 300 kWh is missing whichever has its one cable.
test "where as much is missing either way, fewer buses are left short" {
  yard = yard_of([bay(1, 100, 100), bay(2, 135, 100), post(1, 135, 95, cables: 1)])
  (first, second) = each((200, 300), (300, 200))
  buses = [bus("a", 22, 0, first), bus("b", 22, 0, second)]
  expect score(depot_of(yard, buses), solve(yard, buses)) == (0, 0, 300 * 60, 1)
}

// The search isn't exact at this size. This keeps it from getting worse than README.md says.
test "with 8 or 10 buses, the search seldom leaves more missing than it has to" {
  set_time_limit(3m)
  (count, allowed) = each((8, 0), (10, 6))
  var misses = 0
  for seed in 0..100 {
    depot = row_depot(seed, count, posts: 3, policy: policy_for(seed))
    if least_missing_in(depot) < seating_in(depot).missing() { misses += 1 }
  }

  expect misses <= allowed
}

// A long bus needs a long bay, and the short ones can have any that are left.
test "as many buses are parked as the bays can hold, in a fleet of any size" {
  set_time_limit(2m)
  (count, seed) = (each(2, 5, 9, 14, 22, 34), each(0..12))
  yard = random_row(seed, bays: count - 2 + seed % 4, posts: 1 + count / 4)
  buses = random_buses(seed, count).map(it => {
    if it.need_kwh % 4 < seed % 3 { Bus { ..it, body: :articulated } } else { it }
  })

  long_buses = buses.count(it => it.body is :articulated)
  long_bays = yard.bays().count(it => it.body is :articulated)
  room = min(yard.bays().size, count - long_buses + min(long_buses, long_bays))
  expect solve(yard, buses).count(seat => seat is not none) == room
}

// Each four buses need nine tenths of what one post could give them, so there's a way to fill all.
test "in a large depot, the search finds a way that's known to exist" {
  set_time_limit(2m)
  seed = each(0..6)
  yard = Sample.city.depot().yard
  charger = yard.posts()[0].charger
  var buses = List<Bus>()
  for four in random_buses(seed, 48).chunks(4) {
    greedy = four.map(it => Bus { ..it, body: :rigid, socket: :nose, need_kwh: 1000 })
    for i, missing in charge(charger, greedy, Policy {}).missing {
      buses.push(Bus { ..greedy[i], need_kwh: (1000 - missing / 60) * 9 / 10 })
    }
  }

  expect seating_in(depot_of(yard, buses)).missing() == 0
}

// The advice relies on this to foresee which buses a new post would get.
test "a sketch seats the samples' buses just as the whole search does" {
  depot = each(Sample.village, :riverside, :city).depot()
  var (search, found) = search_seats(depot, Reach(depot.yard))
  empty = empty_seating(edit search.groups, depot.yard)
  expect search.sketch(empty, 40_000).seats == found.seats
}

test "the cost that's foreseen for a bump is what it comes to" {
  seed = each(0..48)
  depot = with_random_choices(small_row(seed), seed)
  var (search, seating) =
    search_seats(if seed % 2 == 0 { depot } else { small_row(seed) }, Reach(depot.yard))
  for mover, seats in search.possible_seats {
    var before = copy seating
    if before.seats[mover] is not none { before.lift(edit search.groups, mover) }
    for seat in seats {
      bumped = before.occupants[seat.bay] else continue
      var after = copy before
      after.lift(edit search.groups, bumped)
      after.place(edit search.groups, mover, seat)
      expect before.cost_of_bump(edit search.groups, mover, seat, bumped)
        == after.cost_without(search.groups, bumped) - before.cost_without(search.groups, mover)
    }
  }
}
