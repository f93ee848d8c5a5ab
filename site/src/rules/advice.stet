// Works out where one more post would help most. Every free spot on the grid gets a quick estimate,
// and the most hopeful are then put through a whole night, so the suggestion's figures are exact.
import ./cable { length_of }
import ./depot { Depot }
import ./fleet { Socket }
import ./forecast { Forecast }
import ./geometry { Point, Rect }
import ./moves { grid_step }
import ./night { Night, search_seats }
import ./outcomes { Outcome, Totals, outcomes_of, totals_of }
import ./pieces { Bay, Charger, Post, max_cable_length }
import ./placing { new_post, numbered }
import ./reach { Hookup, Reach, hookups_of }
import ./routing { Ground, Spread }
import ./seating { Seat }

const finalists = 6
const finalists_under_limits = 8
const run_in = 60

// These bound the work for a large depot, with a coarser grid and shallower estimates.
const coarse_steps = [4 * grid_step, 2 * grid_step]
const max_zones_to_refine = 500
const effort = 4_000_000

// Where many buses are short, even shallow estimates are slow. If they're on course to take more
// than `max_work`, only a sample of the zones gets one, which is spread over squares of this side.
const max_work = 100_000_000
const sample_work = 25_000_000
const square_side = 80

// Under limits, each zone has the whole fleet matched and charged. This bounds zones times buses.
const max_buses_to_forecast = 6000

// A strip of spots, at each of which a post would supply about this much of the missing energy.
pub data Patch { area: Rect, saving: Int }

// The spots are `step` apart.
pub data Survey { step: Int, patches: List<Patch> }

// The night as it would be with this post. `saving` is the missing energy that it makes up.
pub data Suggestion { post: Post, saving: Int, totals: Totals, outcomes: List<Outcome> }

pub type Advice =
  | no_post_helps
  | too_many_posts
  | refused  // A night that was tried broke a rule, so no figure can be trusted.
  | add_post(Suggestion, Survey)

// The spots from which a cable reaches just the same sockets, and which so share one estimate.
type Zone {
  spots: List<Point>,
  best: Point,
  awkwardness: Int,
  saving: Int = 0,
  is_borrowed: Bool = false,  // Whether the saving is just that of a similar zone.
}

// A bay's position in the yard's list, and one of its sockets.
type Target = (Int, Socket)
type Zones = Map<List<Target>, Zone>

// The harm to avoid is a post that's bought for energy that it wouldn't give.
spec fn is_worth_its_saving(best: Suggestion) -> Bool {
  given = best.outcomes.sum(it => {
    if it.supply?.post == some(best.post) { it.bus.need() - it.missing } else { 0 }
  })

  0 < best.saving <= given
}

pub fn advise(depot: Depot, charger: Charger) -> Advice {
  claim if result is :add_post(best, _) { is_worth_its_saving(best) }

  find_advice(depot, charger) catch _ { :refused }
}

fn find_advice(depot: Depot, charger: Charger) -> Advice {
  claim if succeeds and result is :add_post(best, _) { is_worth_its_saving(best) }

  :post(post) = (numbered(new_post(charger), depot.yard) catch _ { return :too_many_posts })
    else panic("numbering a post gives a post")
  reach = Reach(depot.yard)
  var (step, zones) = finest_zones(depot, post)
  outcomes = outcomes_of(Night(depot, reach), reach)
  estimate(edit zones, depot, reach, outcomes, charger)

  now = totals_of(outcomes)
  var surveyed = zones.values()
  var spots = shortlist([], surveyed, finalists)
  if not depot.limits.is_empty() {
    // The finalists so far are kept, since the forecast may overlook what they'd make up.
    surveyed = forecast_for(few_enough(surveyed, step, depot.fleet.buses.size), depot, reach, post)
    spots = shortlist(spots, surveyed, finalists_under_limits)
  }

  tried = spots.map(spot => night_with(depot, Post { ..post, x: spot.x, y: spot.y }, now.missing))
  best =
    tried.min_by(it => (-it.saving, it.totals.short, it.cable_used())) else return :no_post_helps
  if best.saving <= 0 { return :no_post_helps }

  // The marked spot is known to help, whatever its estimate was.
  for edit zone in surveyed {
    if zone.saving <= 0 and zone.spots.has(best.post.point()) { zone.saving = best.saving }
  }

  hopeful = surveyed.filter(zone => zone.saving > 0)
  :add_post(best, Survey { step, patches: hopeful.flat_map(zone => patches_of(zone, step)) })
}

// Adds the best spots of the most hopeful zones to those already chosen, up to `count` in all.
fn shortlist(chosen: [Point], zones: [Zone], count: Int) -> List<Point> {
  hopeful =
    zones.filter(zone => zone.saving > 0 and not zone.is_borrowed and not chosen.has(zone.best))
  spots =
    chosen + hopeful.sorted_by(zone => (-zone.saving, zone.awkwardness)).map(zone => zone.best)
  spots[..min(count, spots.size)]
}

fn finest_zones(depot: Depot, post: Post) -> (Int, Zones) {
  for step in coarse_steps {
    zones = zones_of(depot, post, step)
    if zones.size > max_zones_to_refine { return (step, zones) }
  }

  (grid_step, zones_of(depot, post, grid_step))
}

fn zones_of(depot: Depot, post: Post, step: Int) -> Zones {
  (yard, ground, bays) = (depot.yard, Ground(depot.yard), depot.yard.bays())
  takers = depot.fleet.buses.filter(bus => bus.chosen_post is none)
  sockets = Set.of(takers.map(bus => bus.socket))
  var zones: Zones = Map()
  for y in 0..yard.depth by step {
    for x in 0..yard.width by step {
      if yard.objection_to(:post(Post { ..post, x, y })) is not none { continue }
      spot = Point { x, y }
      hookups = hookups_of(Spread(ground, spot, post.charger.cable_length), bays)
        .filter(hookup => sockets.has(hookup.socket))
      if hookups.is_empty() { continue }

      awkwardness = awkwardness_of(spot, hookups, bays)
      targets = hookups.map(hookup => (hookup.bay, hookup.socket))
      edit zone = zones.get_or_insert(targets, Zone { spots: [], best: spot, awkwardness })
      zone.spots.push(spot)
      if awkwardness < zone.awkwardness { (zone.best, zone.awkwardness) = (spot, awkwardness) }
    }
  }

  zones
}

// Among equal spots, one that's out of the drivers' way is best, and then one that needs less
// cable.
fn awkwardness_of(spot: Point, hookups: [Hookup], bays: [Bay]) -> Int {
  mean_length = hookups.sum(hookup => hookup.length) / hookups.size
  is_in_the_way = bays.any(bay => run_in_of(bay).has(spot))
  if is_in_the_way { mean_length + max_cable_length } else { mean_length }
}

// A bay, with the ground at each end that a bus may drive over.
fn run_in_of(bay: Bay) -> Rect {
  area = bay.area()
  if bay.heading is :north | :south {
    Rect { ..area, top: area.top - run_in, bottom: area.bottom + run_in }
  } else {
    Rect { ..area, left: area.left - run_in, right: area.right + run_in }
  }
}

// Sees what moving the troubled buses of tonight's matching would save, if there were no limits.
fn estimate(edit zones: Zones, depot: Depot, reach: Reach, outcomes: [Outcome], charger: Charger) {
  var (search, tonight) = search_seats(depot, reach)
  search.keep_within(effort / max(1, zones.size), tonight)

  // What the search would have found anyway mustn't be put down to the new post.
  search.polish(edit tonight)
  post = tonight.add_post(edit search.groups, charger)
  usual_choices = copy search.choices
  open_bays = usual_choices.map(seats => Set.of(seats.map(seat => seat.bay)))
  work_before = search.work()
  var savings = List<(Set<Target>, Int)>()
  for targets in most_hopeful_first(zones, outcomes, reach.bays, charger.cables) {
    edit zone = zones.get(targets) else panic("these are the zones' keys")
    work = search.work() - work_before
    if work > sample_work and work * zones.size > max_work * savings.size {
      (zone.saving, zone.is_borrowed) = (saving_of_nearest(targets, savings), true)
      continue
    }

    for index, bus in search.groups.buses {
      if bus.chosen_post is not none { continue }
      usable = targets.filter(((bay, socket)) => socket == bus.socket and open_bays[index].has(bay))
      search.choices[index] = usable.map(((bay, _)) => Seat { bay, post }) + usual_choices[index]
    }

    var seating = copy tonight
    search.polish(edit seating)
    zone.saving = tonight.missing() - seating.missing()
    savings.push((Set.of(targets), zone.saving))
  }
}

// A post may help by reaching many sockets, or a few whose buses lack a lot and can't park
// elsewhere. So the best zones of each sort take turns.
fn most_hopeful_first(
  zones: Zones,
  outcomes: [Outcome],
  bays: [Bay],
  cables: Int,
) -> Set<List<Target>> {
  var lack_at = Map<Target, Int>()
  for outcome in outcomes {
    bay = bays.find(outcome.bay else continue) else panic("a bus's bay is in the yard")
    if outcome.bus.chosen_post is none { lack_at[(bay, outcome.bus.socket)] = outcome.missing }
  }

  by_reach = spread_out(zones, targets => targets.size)
  by_lack = spread_out(zones, targets => {
    lacks = targets.filter_map(target => lack_at.get(target)).sorted().reversed()
    lacks[..min(lacks.size, cables)].sum()
  })

  Set.of(List.filled_by(2 * zones.size, i => if i % 2 == 0 {
    by_reach[i / 2]
  } else {
    by_lack[i / 2]
  }))
}

// First comes the zone with the most merit in each square, then the next in each, and so on.
fn spread_out(zones: Zones, merit: fn([Target]) -> Int) -> List<List<Target>> {
  var counts = Map<(Int, Int), Int>(), ranked = List<(Int, List<Target>)>()
  candidates = zones.map((targets, zone) => (-merit(targets), zone.best, targets))
  for (_, spot, targets) in candidates.sorted_by(it => it.0) {
    edit count = counts.get_or_insert((spot.x / square_side, spot.y / square_side), 0)
    count += 1
    ranked.push((count, targets))
  }

  ranked.sorted_by(it => it.0).map(it => it.1)
}

// The saving of the zone whose sockets differ least from these.
fn saving_of_nearest(targets: [Target], savings: [(Set<Target>, Int)]) -> Int {
  scored = savings.map(((others, saving)) => {
    (targets.size + others.size - 2 * targets.count(it => others.has(it)), saving)
  })

  (scored.min() else panic("the first zone is always estimated")).1
}

// Gives each zone the saving that its best spot would have under the site's limits.
fn forecast_for(zones: [Zone], depot: Depot, reach: Reach, post: Post) -> List<Zone> {
  ground = Ground(depot.yard)
  var forecast = Forecast(depot, reach, post, effort / max(1, zones.size))
  zones.map(zone => {
    hookups = hookups_of(Spread(ground, zone.best, post.charger.cable_length), reach.bays)
    Zone { ..zone, saving: forecast.saving_with(hookups), is_borrowed: false }
  })
}

// Joins the zones whose best spots share a square, with the smallest squares that will do.
fn few_enough(zones: [Zone], step: Int, bus_count: Int) -> List<Zone> {
  var side = step
  loop {
    var joined = Map<(Int, Int), Zone>()
    for zone in zones.sorted_by(it => it.awkwardness) {
      square = (zone.best.x / side, zone.best.y / side)
      joined.get_or_insert(square, Zone { ..zone, spots: [] }).spots.extend(zone.spots)
    }

    if joined.size * bus_count <= max_buses_to_forecast { return joined.values() }
    side += step
  }
}

fn night_with(take depot: Depot, post: Post, missing_now: Int) -> Suggestion {
  claim if succeeds and result.saving > 0 { is_worth_its_saving(result) }

  var changed = depot
  changed.yard.put(:post(post)) catch _ { panic("only free spots are tried") }
  reach = Reach(changed.yard)
  outcomes = outcomes_of(Night(changed, reach), reach)
  totals = totals_of(outcomes)

  // A large depot's matching may do better by luck, which mustn't be put down to the post.
  given = outcomes
    .filter(outcome => outcome.supply?.post == some(post))
    .sum(outcome => outcome.bus.need() - outcome.missing)
  Suggestion { post, saving: min(missing_now - totals.missing, given), totals, outcomes }
}

// The buses that would be plugged into the new post.
pub fn Suggestion.served(self) -> List<Outcome> {
  @outcomes.filter(outcome => outcome.supply?.post == some(@post))
}

fn Suggestion.cable_used(self) -> Int {
  @served().sum(outcome => length_of(outcome.supply?.route else []))
}

// Joins the spots that are side by side. They were found a row at a time, from west to east.
fn patches_of(zone: Zone, step: Int) -> List<Patch> {
  var patches = List<Patch>()
  for spot in zone.spots {
    if patches.last() is some(last)
        and last.area.top == spot.y
        and last.area.right + step == spot.x {
      patches[patches.size - 1].area.right = spot.x
    } else {
      patches.push(Patch { area: spot.square(0), saving: zone.saving })
    }
  }

  patches
}
