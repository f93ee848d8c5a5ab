// Plain models of the matching, which have to stay apart from the search that they check. Their
// lists of seats are by bus, in the order that the buses leave.
import ../rules/charging { charge }
import ../rules/depot { Depot }
import ../rules/reach { Reach }
import ../rules/seating { Seat }

// The seats that each bus could take, given what the planner chose.
pub fn allowed_seats(depot: Depot) -> List<List<Seat>> {
  (buses, bays, posts) = (depot.buses_by_departure(), depot.yard.bays(), depot.yard.posts())
  reach = Reach(depot.yard)
  buses.map(one => {
    var seats = List<Seat>()
    for b, place in bays {
      takers = buses.filter(it => it.chosen_bay == some(place.number) and place.fits(it.body))
      is_open = one.chosen_bay is none and takers.is_empty() and place.fits(one.body)
      if not is_open and not takers.has(one) { continue }
      seats.push(Seat { bay: b, post: none })
      for p, charger_post in posts {
        is_wanted = one.chosen_post is none or one.chosen_post == some(charger_post.number)
        if is_wanted and reach.route(p, b, one.socket) is not none {
          seats.push(Seat { bay: b, post: p })
        }
      }
    }

    seats
  })
}

// The buses without their chosen post, those with no bay, the missing energy, and the short buses.
pub fn score(depot: Depot, seats: [Seat?]) -> (Int, Int, Int, Int) {
  buses = depot.buses_by_departure()
  all = List.filled_by(seats.size, i => i)
  var missing = buses.map(it => it.need())
  for p, charger_post in depot.yard.posts() {
    group = all.filter(i => seats[i]?.post == some(p))
    for k, lack in charge(charger_post.charger, group.map(i => buses[i]), depot.policy).missing {
      missing[group[k]] = lack
    }
  }

  unmet = all.count(i => buses[i].chosen_post is not none and seats[i]?.post is none)
  (unmet, seats.count(seat => seat is none), missing.sum(), missing.count(lack => lack > 0))
}

fn every_seating(depot: Depot) -> List<List<Seat?>> {
  var seatings: List<List<Seat?>> = [[]]
  for seats in allowed_seats(depot) {
    seatings = seatings.flat_map(start => {
      free = seats.filter(seat => not start.any(other => other?.bay == some(seat.bay)))
      [start + [none]] + free.map(seat => start + [some(seat)])
    })
  }

  seatings
}

// Checks that these seats are allowed, and that no others score better.
pub fn expect_the_best(depot: Depot, seats: [Seat?]) {
  seatings = every_seating(depot)
  expect seatings.has(seats)

  // No bay counts in a score, so it's worked out once for each way of using the posts.
  ways = Set.of(seatings.map(way => way.map(seat => seat.map(it => Seat { ..it, bay: 0 }))))
  var best = score(depot, seatings[0])
  for way in ways { best = min(best, score(depot, way)) }
  expect score(depot, seats) == best
}

// Whether buses could change bays so as to meet more choices, or as many and park more. A matching
// is the best just if there's no ring of moves that gains, which Floyd and Warshall's search finds.
pub fn can_be_bettered(depot: Depot, seats: [Seat?]) -> Bool {
  (buses, allowed) = (depot.buses_by_departure(), allowed_seats(depot))

  // The buses come first, then the bays, and last the street, through which a chain becomes a ring.
  street = buses.size + depot.yard.bays().size
  var gain = List.filled(street + 1, List<Int?>.filled(street + 1, none))
  for i, one in buses {
    worth = List.filled_by(street - buses.size, b => {
      is_met = allowed[i].any(seat => seat.bay == b and seat.post is not none)
      if one.chosen_post is not none and is_met { 1001 } else { 1 }
    })

    for seat in allowed[i] { gain[i][buses.size + seat.bay] = worth[seat.bay] }
    if seats[i] is some(seat) {
      has_its_post = one.chosen_post is not none and seat.post is not none
      gain[buses.size + seat.bay][i] = if has_its_post { -1001 } else { -1 }
      gain[i][street] = 0
    } else {
      gain[street][i] = 0
    }
  }

  for b in 0..street - buses.size {
    is_taken = seats.any(seat => seat?.bay == some(b))
    if is_taken { gain[street][buses.size + b] = 0 } else { gain[buses.size + b][street] = 0 }
  }

  for via in 0..=street {
    for from in 0..=street {
      first = gain[from][via] else continue
      for to in 0..=street {
        both = first + (gain[via][to] else continue)
        if from == to and both > 0 { return true }
        gain[from][to] = max(both, gain[from][to] else both)
      }
    }
  }

  false
}
