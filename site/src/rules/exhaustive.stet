// Tries every way of sharing a small fleet among the posts. A seating's cost doesn't depend on
// which bay a bus has, so only the posts are tried in turn, and the bays are shuffled to suit them.
import ./groups { Groups }
import ./priorities { cost_of_no_post, no_bay_cost }
import ./seating { Seat, Seating }

// Each bus multiplies the work, so a larger fleet isn't tried at all.
const max_fleet = 8

// A bus goes to one of the posts, or has no cable, or has no bay. So six buses and four posts take
// at most 1 + 6 + … + 6^6 = 55,987 steps, and are always tried in full.
const max_steps = 56_000

// A post, or none for no cable, with the bays in which a bus could use it.
type Option { post: Int?, bays: List<Int> }

type Trial { seating: Seating, best: Seating, steps_left: Int }

// Returns the cheapest seating that it comes to, which is `known` unless another beats that, and
// whether it came to the end.
pub fn try_every_way(
  edit groups: Groups,
  possible_seats: [List<Seat>],
  take empty: Seating,
  take known: Seating,
  fleet_limit: Int = max_fleet,
  step_limit: Int = max_steps,
) -> (Seating, Bool) {
  if possible_seats.size > fleet_limit { return (known, false) }
  var trial = Trial { seating: empty, best: known, steps_left: step_limit }
  trial.seat_from(edit groups, possible_seats.map(seats => options_of(seats)), 0, 0)
  (trial.best, trial.steps_left > 0)
}

fn options_of(seats: [Seat]) -> List<Option> {
  var bays_by_post = Map<Int?, List<Int>>()
  for seat in seats { bays_by_post.get_or_insert(seat.post, []).push(seat.bay) }
  bays_by_post.map((post, bays) => Option { post, bays })
}

// `floor` is what the earlier buses that have no cable or no bay will cost, whatever comes next.
// What a post costs so far is no such floor, since one more bus in its queue can do the others
// good.
fn Trial.seat_from(edit self, edit groups: Groups, options: [List<Option>], bus: Int, floor: Int) {
  if floor >= @best.cost or @steps_left == 0 { return }
  @steps_left -= 1
  if bus == options.size {
    if @seating.cost < @best.cost { @best = @seating }
    return
  }

  uncharged = cost_of_no_post(groups.buses[bus])
  for option in options[bus] {
    var is_claimed = List.filled(@seating.occupants.size, false)
    bay = @clear_a_bay(edit groups, options, option.bays, edit is_claimed) else continue
    @seating.place(edit groups, bus, Seat { bay, post: option.post })
    @seat_from(
      edit groups,
      options,
      bus + 1,
      if option.post is none { floor + uncharged } else { floor },
    )
    @seating.lift(edit groups, bus)
  }

  @seat_from(edit groups, options, bus + 1, floor + uncharged + no_bay_cost)
}

// Finds one of these bays that's empty. If need be it moves other buses, each of which keeps its
// post. `is_claimed` marks the bays that are already being cleared.
fn Trial.clear_a_bay(
  edit self,
  edit groups: Groups,
  options: [List<Option>],
  bays: [Int],
  edit is_claimed: List<Bool>,
) -> Int? {
  if bays.first_where(bay => @seating.occupants[bay] is none) is some(bay) { return bay }
  for bay in bays {
    if is_claimed[bay] { continue }
    is_claimed[bay] = true
    bus = @seating.occupants[bay] else panic("no bay was empty")
    post = @seating.seats[bus]?.post
    option = options[bus].first_where(it => it.post == post) else panic("a seat is from an option")
    spare = @clear_a_bay(edit groups, options, option.bays, edit is_claimed) else continue
    @seating.lift(edit groups, bus)
    @seating.place(edit groups, bus, Seat { bay: spare, post })
    return bay
  }

  none
}
