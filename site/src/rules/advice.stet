// Works out where one more post would help most. Every free spot on the grid gets a quick estimate,
// and the most hopeful are then put through a whole night, so the suggestion's figures are exact.
import ./advice/estimates { Estimate, effort_for_each }
import ./advice/shading { Survey, survey_of }
import ./advice/zones { Grid, Target, Zone, finest_grid, in_squares }
import ./cable { length_of }
import ./depot { Depot }
import ./fleet { Socket }
import ./forecast { Forecast }
import ./geometry { Point, Rect }
import ./moves { grid_step }
import ./night { Night, search_seats }
import ./outcomes { Outcome, Totals, outcomes_of, totals_of }
import ./pieces { Bay, Charger, Post, max_cable_length }
import ./placing { new_post, numbered }
import ./reach { Hookup, Reach, hookups_of }
import ./routing { Ground, Spread }
import ./seating { Seat }

const finalists = 6
const finalists_under_limits = 8

// Where many buses are short, even shallow estimates are slow. If they're on course to take more
// than `max_work`, only a sample of the zones gets one, which is spread over squares of this side.
const max_work = 100_000_000
const sample_work = 25_000_000
const square_side = 80

// Under limits, each zone has the whole fleet matched and charged. This bounds zones times buses.
const max_buses_to_forecast = 6000

// The night as it would be with this post. `saving` is the missing energy that it makes up.
pub data Suggestion { post: Post, saving: Int, totals: Totals, outcomes: List<Outcome> }

pub type Advice =
  | no_post_helps
  | too_many_posts
  | refused  // A night that was tried broke a rule, so no figure can be trusted.
  | add_post(Suggestion, Survey)

// The harm to avoid is a post that's bought for energy that it wouldn't give.
spec fn is_worth_its_saving(best: Suggestion) -> Bool {
  given = best.outcomes.sum(it => {
    if it.supply?.post == some(best.post) { it.bus.need() - it.missing } else { 0 }
  })

  0 < best.saving <= given
}

pub fn advise(depot: Depot, charger: Charger) -> Advice {
  claim if result is :add_post(best, _) { is_worth_its_saving(best) }

  find_advice(depot, charger) catch _ { :refused }
}

fn find_advice(depot: Depot, charger: Charger) -> Advice {
  claim if succeeds and result is :add_post(best, _) { is_worth_its_saving(best) }

  :post(post) = (numbered(new_post(charger), depot.yard) catch _ { return :too_many_posts })
    else panic("numbering a post gives a post")
  reach = Reach(depot.yard)
  grid = finest_grid(depot, post)
  outcomes = outcomes_of(Night(depot, reach), reach)
  now = totals_of(outcomes)
  var estimates = estimate(grid.zones, depot, reach, outcomes, charger)
  var spots = shortlist([], estimates, finalists)
  if not depot.limits.is_empty() {
    // The finalists so far are kept, since the forecast may overlook what they'd make up.
    estimates = forecast_for(grid, depot, reach, post)
    spots = shortlist(spots, estimates, finalists_under_limits)
  }

  tried = spots.map(spot => night_with(depot, Post { ..post, x: spot.x, y: spot.y }, now.missing))
  best =
    tried.min_by(it => (-it.saving, it.totals.short, it.cable_used())) else return :no_post_helps
  if best.saving <= 0 { return :no_post_helps }
  :add_post(best, survey_of(estimates, grid.step, best.post.point(), best.saving))
}

// Adds the best spots of the most hopeful zones to those that are kept, up to `count` in all.
fn shortlist(kept: [Point], estimates: [Estimate], count: Int) -> List<Point> {
  hopeful = estimates
    .filter(it => it.saving > 0 and it.basis is not :similar_zone and not kept.has(it.zone.best))
    .sorted_by(it => (-it.saving, it.zone.awkwardness))
  spots = kept + hopeful.map(it => it.zone.best)
  spots[..min(count, spots.size)]
}

// Sees what moving the troubled buses of tonight's matching would save, if there were no limits.
fn estimate(
  zones: [Zone],
  depot: Depot,
  reach: Reach,
  outcomes: [Outcome],
  charger: Charger,
) -> List<Estimate> {
  var (search, tonight) = search_seats(depot, reach)
  search.keep_within(effort_for_each(zones), tonight)

  // What the search would have found anyway mustn't be put down to the new post.
  search.polish(edit tonight)
  post = tonight.add_post(edit search.groups, charger)
  usual_choices = copy search.choices
  open_bays = usual_choices.map(seats => Set.of(seats.map(seat => seat.bay)))
  work_before = search.work()
  var savings = Map<Int, Int>()
  for position in most_hopeful_first(zones, outcomes, reach.bays, charger.cables) {
    targets = zones[position].targets
    work = search.work() - work_before
    if work > sample_work and work * zones.size > max_work * savings.size { break }

    for index, bus in search.groups.buses {
      if bus.chosen_post is not none { continue }
      usable = targets.filter(((bay, socket)) => socket == bus.socket and open_bays[index].has(bay))
      search.choices[index] = usable.map(((bay, _)) => Seat { bay, post }) + usual_choices[index]
    }

    var seating = copy tonight
    search.polish(edit seating)
    savings[position] = tonight.missing() - seating.missing()
  }

  sample = savings.map((index, saving) => (Set.of(zones[index].targets), saving))
  List.filled_by(zones.size, index => {
    zone = zones[index]
    match savings.get(index) {
      some(saving) => Estimate { zone, saving, basis: :tonights_matching }
      none => Estimate {
        zone,
        saving: saving_of_nearest(zone.targets, sample),
        basis: :similar_zone,
      }
    }
  })
}

// A post may help by reaching many sockets, or a few whose buses lack a lot and can't park
// elsewhere. So the best zones of each sort take turns.
fn most_hopeful_first(zones: [Zone], outcomes: [Outcome], bays: [Bay], cables: Int) -> Set<Int> {
  var lack_at = Map<Target, Int>()
  for outcome in outcomes {
    bay = bays.find(outcome.bay else continue) else panic("a bus's bay is in the yard")
    if outcome.bus.chosen_post is none { lack_at[(bay, outcome.bus.socket)] = outcome.missing }
  }

  by_reach = spread_out(zones, targets => targets.size)
  by_lack = spread_out(zones, targets => {
    lacks = targets.filter_map(target => lack_at.get(target)).sorted().reversed()
    lacks[..min(lacks.size, cables)].sum()
  })

  Set.of(List.filled_by(2 * zones.size, i => if i % 2 == 0 {
    by_reach[i / 2]
  } else {
    by_lack[i / 2]
  }))
}

// First comes the zone with the most merit in each square, then the next in each, and so on.
fn spread_out(zones: [Zone], merit: fn([Target]) -> Int) -> List<Int> {
  merits = zones.map(zone => merit(zone.targets))
  var rounds = List.filled(zones.size, 0)
  for square in in_squares(zones, square_side, merits) {
    for round, index in square { rounds[index] = round }
  }

  List.filled_by(zones.size, i => i).sorted_by(i => (rounds[i], -merits[i]))
}

// The saving of the zone whose sockets differ least from these.
fn saving_of_nearest(targets: [Target], savings: [(Set<Target>, Int)]) -> Int {
  scored = savings.map(((others, saving)) => {
    (targets.size + others.size - 2 * targets.count(it => others.has(it)), saving)
  })

  (scored.min() else panic("the first zone is always estimated")).1
}

// Estimates what each zone's best spot would save under the site's limits.
fn forecast_for(grid: Grid, depot: Depot, reach: Reach, post: Post) -> List<Estimate> {
  zones = grid.joined_down_to(max_buses_to_forecast / max(1, depot.fleet.buses.size))
  ground = Ground(depot.yard)
  var forecast = Forecast(depot, reach, post, effort_for_each(zones))
  zones.map(zone => {
    hookups = hookups_of(Spread(ground, zone.best, post.charger.cable_length), reach.bays)
    Estimate { zone, saving: forecast.saving_with(hookups), basis: :forecast }
  })
}

fn night_with(take depot: Depot, post: Post, missing_now: Int) -> Suggestion {
  claim if succeeds and result.saving > 0 { is_worth_its_saving(result) }

  var changed = depot
  changed.yard.put(:post(post)) catch _ { panic("only free spots are tried") }
  reach = Reach(changed.yard)
  outcomes = outcomes_of(Night(changed, reach), reach)
  totals = totals_of(outcomes)

  // A large depot's matching may do better by luck, which mustn't be put down to the post.
  given = outcomes
    .filter(outcome => outcome.supply?.post == some(post))
    .sum(outcome => outcome.bus.need() - outcome.missing)
  Suggestion { post, saving: min(missing_now - totals.missing, given), totals, outcomes }
}

// The buses that would be plugged into the new post.
pub fn Suggestion.served(self) -> List<Outcome> {
  @outcomes.filter(outcome => outcome.supply?.post == some(@post))
}

fn Suggestion.cable_used(self) -> Int {
  @served().sum(outcome => length_of(outcome.supply?.route else []))
}
