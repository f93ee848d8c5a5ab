// A matching that's being worked on, with its cost kept up to date.
import ./groups { Groups }
import ./pieces { Charger }
import ./priorities { cost_of_no_post, cost_of_no_seat, energy_cost, no_bay_cost }

// A bay, and the post that a bus there would use. Both are positions in the yard's lists.
pub data Seat { bay: Int, post: Int? }

pub type Seating {
  pub readonly seats: List<Seat?>,     // By bus.
  pub readonly occupants: List<Int?>,  // By bay.
  pub readonly cost: Int,
  group_at: List<Int>,  // By post.
}

// No bus has a seat yet.
pub fn Seating.new(edit groups: Groups, bay_count: Int, chargers: [Charger]) -> Seating {
  Seating {
    seats: List.filled(groups.buses.size, none),
    occupants: List.filled(bay_count, none),
    cost: groups.buses.sum(cost_of_no_seat),
    group_at: chargers.map(charger => groups.empty(charger)),
  }
}

// Adds a post that nobody uses yet, and returns its position.
pub fn Seating.add_post(edit self, edit groups: Groups, charger: Charger) -> Int {
  @group_at.push(groups.empty(charger))
  @group_at.size - 1
}

// The energy that the whole fleet lacks.
pub fn Seating.missing(self) -> Int { @cost % no_bay_cost / energy_cost }

pub fn Seating.place(edit self, edit groups: Groups, bus: Int, seat: Seat) {
  require @seats[bus] is none and @occupants[seat.bay] is none

  (@seats[bus], @occupants[seat.bay]) = (seat, bus)
  @cost -= no_bay_cost
  if seat.post is some(post) {
    @cost -= cost_of_no_post(groups.buses[bus])
    @toggle(edit groups, post, bus)
  }
}

// Takes a bus out of its seat, and returns the seat.
pub fn Seating.lift(edit self, edit groups: Groups, bus: Int) -> ignorable Seat {
  seat = @seats[bus].take() else panic("only a seated bus is lifted")
  @occupants[seat.bay] = none
  @cost += no_bay_cost
  if seat.post is some(post) {
    @cost += cost_of_no_post(groups.buses[bus])
    @toggle(edit groups, post, bus)
  }

  seat
}

fn Seating.toggle(edit self, edit groups: Groups, post: Int, bus: Int) {
  before = @group_at[post]
  @group_at[post] = groups.toggle(before, bus)
  @cost += groups.cost(@group_at[post]) - groups.cost(before)
}

// What the cost would be if this bus, which has no seat, weren't in the fleet.
pub fn Seating.cost_without(self, groups: Groups, bus: Int) -> Int {
  @cost - cost_of_no_seat(groups.buses[bus])
}

// How much the cost would change if this bus, which has no seat, took this one, counting neither it
// beforehand nor the bay's bus afterward. It's much quicker than moving them and moving them back.
pub fn Seating.cost_of_bump(self, edit groups: Groups, bus: Int, seat: Seat, bumped: Int) -> Int {
  left = @seats[bumped]?.post
  var change = 0, without = 0
  if left is some(post) {
    without = groups.toggle(@group_at[post], bumped)
    change += groups.cost(without) - groups.cost(@group_at[post])
  } else {
    change -= cost_of_no_post(groups.buses[bumped])
  }

  post = seat.post else return change + cost_of_no_post(groups.buses[bus])
  joined = if left == some(post) { without } else { @group_at[post] }
  change + groups.cost(groups.toggle(joined, bus)) - groups.cost(joined)
}

// The buses at this post, unless all is well there.
pub fn Seating.crowd_at(self, groups: Groups, post: Int) -> List<Int> {
  if groups.cost(@group_at[post]) == 0 { [] } else { groups.members(@group_at[post]) }
}

// The buses that have no cable, or that use a post where some bus leaves short.
pub fn Seating.troubled(self, groups: Groups) -> List<Int> {
  List.filled_by(@seats.size, bus => bus).filter(bus => {
    post = @seats[bus]?.post else return true
    groups.cost(@group_at[post]) >= energy_cost
  })
}
