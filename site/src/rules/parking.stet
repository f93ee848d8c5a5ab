// Shares out the bays so that as many buses as can be have their chosen posts, and then as many as
// can be are parked. Both depend only on which bay each bus has, so this is an assignment problem,
// which can be solved exactly at any size.
import ./fleet { Bus }
import ./priorities { no_bay_cost, nuisance_cost, unmet_choice_cost }
import ./seating { Seat }

// Returns each bus's seat. As few buses as can be are moved, so none is unless that does better.
pub fn best_parking(
  buses: [Bus],
  possible_seats: [List<Seat>],
  seats_now: [Seat?],
  bay_count: Int,
) -> List<Seat?> {
  // A bus in a bay is worth the costs that it avoids there. One that has no bay is at a place where
  // it's worth nothing, so there's a place for each bus.
  var worths = List.filled(buses.size, List.filled(max(bay_count, buses.size), 0))
  for bus, edit row in worths {
    for seat in possible_seats[bus] {
      is_met = seat.post is not none and buses[bus].chosen_post is not none
      row[seat.bay] = max(row[seat.bay], no_bay_cost + if is_met { unmet_choice_cost } else { 0 })
    }

    if seats_now[bus] is some(seat) { row[seat.bay] += nuisance_cost }
  }

  var occupants = List<Int?>.filled(max(bay_count, buses.size), none)
  for bus in 0..buses.size { admit(edit occupants, worths, bus) }
  List.filled_by(buses.size, bus => {
    bay = occupants.find(bus) else panic("every bus was admitted")
    if seats_now[bus]?.bay == some(bay) and buses[bus].chosen_post is none { return seats_now[bus] }

    // The seats that have a cable come first.
    possible_seats[bus].first_where(seat => seat.bay == bay)
  })
}

// Adds a bus by the chain of moves that gains most, which Bellman and Ford's search finds. If the
// buses so far were placed as well as could be, they then all are.
fn admit(edit occupants: List<Int?>, worths: [List<Int>], bus: Int) {
  // For each place, the most that a chain gains by moving a bus there, and where that bus was.
  var gains = copy worths[bus], sources = List<Int?>.filled(occupants.size, none)
  var has_gained = true
  while has_gained {
    has_gained = false
    for from, occupant in occupants {
      row = worths[occupant else continue]
      for to, worth in row {
        gain = gains[from] - row[from] + worth
        if gain > gains[to] { (gains[to], sources[to], has_gained) = (gain, from, true) }
      }
    }
  }

  free = List.filled_by(occupants.size, place => place).filter(place => occupants[place] is none)
  var place = free.max_by(it => gains[it]) else panic("there's a place for each bus")
  while sources[place] is some(from) {
    occupants[place] = occupants[from]
    place = from
  }

  occupants[place] = bus
}
