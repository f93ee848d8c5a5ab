// Searches for the seats that leave the least energy missing, once the planner's choices are met.
// Unless the fleet is small it may not find the very least, but it always gives the same answer for
// the same depot. night.stet checks each seat before using it.
import random
import ./exhaustive { try_every_way }
import ./fleet { max_buses }
import ./groups { Groups }
import ./parking { best_parking }
import ./priorities { cost_of_no_seat }
import ./seating { Seat, Seating }

// How many times a few buses are seated afresh, while any is short.
const shakes = 40

// Once every bus is seated, this many more seats may be tried. It's a count and not a time, so that
// a slow device gets the same answer. Only a large depot that's short of power uses them all.
const effort = 400_000

pub data Search {
  groups: Groups,
  possible_seats: List<List<Seat>>,  // By bus, with the best first.
  max_leads: Int = max_buses,  // How many bumped buses to follow up for each one that's seated.
  seats_tried: Int = 0,
  is_best: Bool = false,  // Whether `solve` knows that no matching leaves less missing.
}

pub fn Search.work(self) -> Int { @seats_tried + @groups.work }

pub fn Search.solve(edit self, take empty: Seating) -> Seating {
  var best = copy empty
  for bus in 0..@possible_seats.size { @seat(edit best, bus) }
  limit = @seats_tried + effort
  @polish(edit best, limit)

  var rng = random.new(1)
  for _ in 0..shakes {
    troubled = best.troubled(@groups)
    if troubled.is_empty() or @seats_tried >= limit { break }
    var buses = [troubled[rng.below(troubled.size)]].list()
    for _ in 0..3 { buses.push(rng.below(@possible_seats.size)) }
    rng.shuffle(edit buses)
    @reseat(edit best, buses)
  }

  @polish(edit best, limit)
  @repark(edit best, empty)
  @is_best = best.missing() == 0
  if @is_best { return best }

  // A chain keeps just one way of bumping each bus, and so can miss the best even for two buses.
  (found, is_exact) = try_every_way(edit @groups, @possible_seats, empty, best)
  @is_best = is_exact or found.missing() == @unavoidable(empty)
  found
}

// The chains can overlook a way to meet a choice or to park a bus. This takes any that there is,
// and what follows can't lose it, since the cost only ever falls.
fn Search.repark(edit self, edit seating: Seating, empty: Seating) {
  seats = best_parking(@groups.buses, @possible_seats, seating.seats, seating.occupants.size)
  if seats == seating.seats { return }
  seating = empty
  for bus, seat in seats {
    if seat is some(given) { seating.place(edit @groups, bus, given) }
  }

  @polish(edit seating, @seats_tried + effort)
}

// A quick guess at what `solve` would find, which tries about `seats` seats. It takes the buses in
// the same order, but only looks for a chain where no free seat will do, and shakes nothing.
pub fn Search.sketch(edit self, take empty: Seating, seats: Int) -> Seating {
  limit = @seats_tried + seats
  var seating = empty
  @keep_within(seats, seating)
  for bus in 0..@possible_seats.size {
    if not @seat_at_no_cost(edit seating, bus) { @seat(edit seating, bus) }
  }

  @polish(edit seating, limit)
  seating
}

// Gives a bus the first free seat in which it adds nothing to the cost, if there is one.
fn Search.seat_at_no_cost(edit self, edit seating: Seating, bus: Int) -> Bool {
  cost = seating.cost_without(@groups, bus)
  for seat in @possible_seats[bus] {
    if seating.occupants[seat.bay] is not none { continue }
    seating.place(edit @groups, bus, seat)
    if seating.cost <= cost { return true }
    seating.lift(edit @groups, bus)
  }

  false
}

// Shortens the chains, so that seating each troubled bus once tries about this many seats in all.
pub fn Search.keep_within(edit self, seats: Int, seating: Seating) {
  seats_per_lead = seating.troubled(@groups).sum(bus => @possible_seats[bus].size)
  @max_leads = max(3, seats / max(1, seats_per_lead))
}

// The energy that would be missing even if each bus had the best of its posts to itself.
fn Search.unavoidable(edit self, take empty: Seating) -> Int {
  var seating = empty
  needed = seating.missing()
  var missing = needed
  for bus in 0..@possible_seats.size {
    var most_given = 0
    for seat in @possible_seats[bus] {
      seating.place(edit @groups, bus, seat)
      most_given = max(most_given, needed - seating.missing())
      seating.lift(edit @groups, bus)
    }

    missing -= most_given
  }

  missing
}

// Seats each troubled bus afresh, until that stops helping or `limit` seats have been tried.
pub fn Search.polish(edit self, edit seating: Seating, limit: Int = Int.max_value()) {
  loop {
    before = seating.cost
    for bus in seating.troubled(@groups) {
      if @seats_tried >= limit { return }
      @reseat(edit seating, [bus])
    }

    if seating.cost == before { return }
  }
}

// Lifts these buses and seats them again in order, if that's an improvement.
fn Search.reseat(edit self, edit seating: Seating, buses: [Int]) {
  var trial = copy seating
  for bus in buses {
    if trial.seats[bus] is not none { trial.lift(edit @groups, bus) }
  }

  for bus in buses {
    if trial.seats[bus] is none { @seat(edit trial, bus) }
  }

  if trial.cost < seating.cost { seating = trial }
}

// A bus that's being seated may take another's bay or its place at a post, and that one may bump a
// third. Each lead is such a chain, which has left one bus without a seat. Few are followed, so a
// last `bump` is only noted, as the bus that came and the seat that it took.
data Lead { bus: Int, before: Frozen<Seating>, bump: (Int, Seat)? = none, cost: Int }

fn Lead.seating(self, edit groups: Groups) -> Seating {
  var seating: Seating = @before
  if @bump is some((mover, seat)) {
    seating.lift(edit groups, @bus)
    seating.place(edit groups, mover, seat)
  }

  seating
}

type Chains {
  best: Seating,
  leads: List<Lead?>,  // For each bus, the cheapest chain that bumps it.
  is_followed: List<Bool>,
}

// Gives a bus a seat by the cheapest chain that it finds, following the most hopeful lead first.
fn Search.seat(edit self, edit seating: Seating, bus: Int) {
  count = @possible_seats.size
  var chains = Chains {
    best: seating,
    leads: List.filled(count, none),
    is_followed: List.filled(count, false),
  }

  chains.offer(@groups, seating, bus)
  for _ in 0..@max_leads { @follow(edit chains, chains.next() else break) }
  seating = chains.best
}

fn Search.follow(edit self, edit chains: Chains, lead: Lead) {
  bus = lead.bus
  var seating = lead.seating(edit @groups)
  before = Frozen.of(seating)
  @seats_tried += @possible_seats[bus].size
  for seat in @possible_seats[bus] {
    if seating.occupants[seat.bay] is some(bumped) {
      if chains.is_followed[bumped] { continue }
      cost = lead.cost + seating.cost_of_bump(edit @groups, bus, seat, bumped)
      if cost >= (chains.leads[bumped]?.cost else chains.best.cost) { continue }
      chains.offer_bump(edit @groups, Lead { bus: bumped, before, bump: (bus, seat), cost })
    } else {
      seating.place(edit @groups, bus, seat)
      chains.keep_if_best(seating)
      if seat.post is some(post) { chains.offer_crowd(edit @groups, edit seating, post) }
      seating.lift(edit @groups, bus)
    }
  }
}

fn Chains.keep_if_best(edit self, seating: Seating) {
  if seating.cost < @best.cost { @best = seating }
}

fn Chains.offer(edit self, groups: Groups, seating: Seating, bus: Int) {
  // With more buses than bays, a chain may be best left as it is.
  @keep_if_best(seating)
  cost = seating.cost_without(groups, bus)
  if cost < (@leads[bus]?.cost else @best.cost) {
    @leads[bus] = Lead { bus, before: Frozen.of(seating), cost }
  }
}

fn Chains.offer_bump(edit self, edit groups: Groups, take lead: Lead) {
  if lead.cost + cost_of_no_seat(groups.buses[lead.bus]) < @best.cost {
    @best = lead.seating(edit groups)
  }

  @leads[lead.bus] = lead
}

// Tries bumping each bus from a post that has more than it can manage.
fn Chains.offer_crowd(edit self, edit groups: Groups, edit seating: Seating, post: Int) {
  for bus in seating.crowd_at(groups, post) {
    if @is_followed[bus] { continue }
    seat = seating.lift(edit groups, bus)
    @offer(groups, seating, bus)
    seating.place(edit groups, bus, seat)
  }
}

// Takes out the cheapest lead, unless none could beat the best chain so far.
fn Chains.next(edit self) -> Lead? {
  var cheapest: Int? = none, limit = @best.cost
  for lead in @leads {
    if lead is some(open) and open.cost < limit { (cheapest, limit) = (open.bus, open.cost) }
  }

  bus = try cheapest
  @is_followed[bus] = true
  @leads[bus].take()
}
