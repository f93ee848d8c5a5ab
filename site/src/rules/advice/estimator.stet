// Guesses quickly what one more post would make up if the site had no limits. It starts from
// tonight's matching, and moves only the troubled buses.
import ../depot { Depot }
import ../matching { Search }
import ../night { search_seats }
import ../pieces { Charger }
import ../reach { Reach }
import ../seating { Seat, Seating }
import ./zones { Target }

pub type Estimator {
  search: Search,
  tonight: Seating,
  post: Int,  // The new one's position.
  usual_seats: List<List<Seat>>,
  open_bays: List<Set<Int>>,  // For each bus, the bays that it could have.
  work_before: Int,
}

// `effort` is about how many seats each estimate may try.
pub fn Estimator.new(depot: Depot, reach: Reach, charger: Charger, effort: Int) -> Estimator {
  var (search, tonight) = search_seats(depot, reach)
  search.keep_within(effort, tonight)

  // What the search would have found anyway mustn't be put down to the new post.
  search.polish(edit tonight)
  post = tonight.add_post(edit search.groups, charger)
  usual_seats = copy search.possible_seats
  open_bays = usual_seats.map(seats => Set.of(seats.map(seat => seat.bay)))
  work_before = search.work()
  Estimator { search, tonight, post, usual_seats, open_bays, work_before }
}

// The missing energy that the new post would make up, at a spot where it reaches these sockets.
pub fn Estimator.saving_with(edit self, targets: [Target]) -> Int {
  for index, bus in @search.groups.buses {
    if bus.chosen_post is not none { continue }
    usable = targets.filter(((bay, socket)) => socket == bus.socket and @open_bays[index].has(bay))
    @search.possible_seats[index] =
      usable.map(((bay, _)) => Seat { bay, post: @post }) + @usual_seats[index]
  }

  var seating = copy @tonight
  @search.polish(edit seating)
  @tonight.missing() - seating.missing()
}

// The work that the estimates have taken so far.
pub fn Estimator.work(self) -> Int { @search.work() - @work_before }
