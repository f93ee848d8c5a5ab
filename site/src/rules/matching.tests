import ./charging { Policy, charge }
import ./fleet { Bus }
import ./helpers { bay, bus, depot_of, post, random_buses, random_yard, yard_of }
import ./night { search_seats }
import ./reach { Reach }
import ./samples { Sample }
import ./sharing { Sharing }
import ./yard { Yard }

// The buses have to be in the order that they leave.
fn solve(yard: Yard, buses: [Bus], policy: Policy = Policy {}) -> List<Seat?> {
  search_seats(depot_of(yard, buses, policy: policy), Reach(yard)).1.seats
}

test "a bus gives up the nearest bay to one that has no other" {
  // The post is between the two buses, and reaches both noses but only one left side.
  yard = yard_of([bay(1, 100, 100), bay(2, 135, 100), post(1, 135, 100, length: 40)])
  seats = solve(yard, [bus("a", 22, 5, 100), bus("b", 22, 6, 100, socket: :front_left)])
  expect seats == [some(Seat { bay: 0, post: 0 }), some(Seat { bay: 1, post: 0 })]
}

test "every bus is parked, even if one could be charged by leaving another outside" {
  yard = yard_of([bay(1, 100, 100, body: :articulated), bay(2, 300, 100), post(1, 115, 90)])
  seats = solve(yard, [bus("a", 22, 5, 300), bus("b", 22, 6, 50, body: :articulated)])
  expect seats == [some(Seat { bay: 1, post: none }), some(Seat { bay: 0, post: 0 })]
}

// The number of buses with no bay, and then the energy that's missing.
fn score(yard: Yard, buses: [Bus], policy: Policy, seats: [Seat?]) -> (Int, Int) {
  var missing = buses.sum(it => it.need())
  for index, charger_post in yard.posts() {
    var group = List<Bus>()
    for i, seat in seats {
      if seat?.post == some(index) { group.push(buses[i]) }
    }

    missing -= group.sum(it => it.need())
      - charge(charger_post.charger, group, policy).missing.sum()
  }

  (seats.count(seat => seat is none), missing)
}

fn every_seating(choices: [List<Seat>]) -> List<List<Seat?>> {
  var seatings: List<List<Seat?>> = [[]]
  for seats in choices {
    seatings = seatings.flat_map(start => {
      free = seats.filter(seat => not start.any(other => other?.bay == some(seat.bay)))
      [start + [none]] + free.map(seat => start + [some(seat)])
    })
  }

  seatings
}

test "in small depots, the search does as well as trying everything" {
  seed = each(0..60)
  yard = random_yard(seed, bays: 4, posts: 3)
  buses = depot_of(yard, random_buses(seed, 4)).buses_by_departure()
  policy = Policy { sharing: Sharing.all[seed % 2], has_crew: seed % 4 < 2 }
  reach = Reach(yard)
  seatings = every_seating(buses.map(it => reach.seats_for(it)))
  best = seatings.map(seats => score(yard, buses, policy, seats)).min()
  expect some(score(yard, buses, policy, solve(yard, buses, policy))) == best
}

// Each four buses need nine tenths of what one post could give them, so there's a way to fill all.
test "in a large depot, the search finds a way that's known to exist" {
  set_time_limit(2m)
  seed = each(0..6)
  yard = Sample.city.depot().yard
  charger = yard.posts()[0].charger
  var buses = List<Bus>()
  for four in random_buses(seed, 48).chunks(4) {
    greedy = four.map(it => Bus { ..it, body: :rigid, socket: :nose, need_kwh: 1000 })
    for i, missing in charge(charger, greedy, Policy {}).missing {
      buses.push(Bus { ..greedy[i], need_kwh: (1000 - missing / 60) * 9 / 10 })
    }
  }

  expect search_seats(depot_of(yard, buses), Reach(yard)).1.missing() == 0
}
