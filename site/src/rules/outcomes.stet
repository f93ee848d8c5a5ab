// The night from each bus's side: what it got, and why it's short if it is.
import ./cable { Route }
import ./charging { Spell, energy_in }
import ./fleet { Bus, night_end }
import ./night { Night, Station }
import ./pieces { Bay, Post }
import ./reach { Reach }
import ./site { drawn_at, site_draw }

// A time for which a bus is on its cable at one power, which is 0 if it's full or has to wait.
pub data Stretch { from: Int, to: Int, kw: Int }

pub data Supply {
  post: Post,
  route: Route,
  stretches: List<Stretch>,
  missing: Int,
  is_passed_on: Bool,  // Whether another bus has the cable later.
}

// Why a bus leaves short. If it has a chosen bay or post, no other bay or post counts here.
pub type Cause =
  | no_bay
  | bay_too_short            // It doesn't fit its chosen bay.
  | bay_shared(by: Text)     // Its chosen bay goes to this bus, which has the same choice.
  | out_of_reach             // No cable reaches its socket in any bay that takes it.
  | bays_taken               // A cable reaches its socket, but only in bays that others have.
  | posts_busy               // A cable reaches its bay or an empty one, but others need it more.
  | stay_too_brief           // It couldn't take enough, even at its full intake.
  | late_cable(minute: Int)  // Its wait was long enough to account for all that it lacks.
  | weak_post
  | site_supply  // It would be ready if the site had no limits.

pub data Outcome {
  bus: Bus,
  bay: Bay?,
  post: Post?,  // The one that it's listed with, even if it gets no cable there.
  supply: Supply?,
  missing: Int,
  site_cost: Int = 0,  // How much more it lacks than it would with no limits.
  cause: Cause?,
}

// The bus lacks this much by its post's run, or all that it needs if it has no post.
pub spec fn lacks(night: Night, index: Int, missing: Int) -> Bool {
  0 <= index < night.buses.size and match night.berths[index]?.connection {
    none => missing == night.buses[index].need()
    some(cable) => {
      station = night.stations[cable.post]
      any k, user in station.users { user == index and station.run.missing[k] == missing }
    }
  }
}

spec fn energy_of(stretches: [Stretch]) -> Int { stretches.sum(it => it.kw * (it.to - it.from)) }

// The cable is the one that the night checked, and its stretches add up to what the bus was given.
spec fn is_supply_of(supply: Supply, night: Night, index: Int) -> Bool {
  lacks(night, index, supply.missing)
    and night.berths[index]?.connection is some(cable)
    and supply.post == night.posts[cable.post]
    and supply.route == cable.route
    and energy_of(supply.stretches) == night.buses[index].need() - supply.missing
}

// The harm to avoid is a bus that's shown in a bay or at a post that the planner ruled out for it.
spec fn keeps_to_its_choices(outcome: Outcome) -> Bool {
  (if outcome.bus.chosen_bay is some(number) and outcome.bay is some(bay) { bay.number == number })
    and if outcome.bus.chosen_post is some(number) {
      (if outcome.post is some(post) { post.number == number })
        and if outcome.supply is some(supply) { supply.post.number == number }
    }
}

pub spec fn is_outcome_of(outcome: Outcome, night: Night, index: Int) -> Bool {
  lacks(night, index, outcome.missing)
    and outcome.missing >= 0
    and outcome.bus == night.buses[index]
    and outcome.bay == night.berths[index]?.bay
    and keeps_to_its_choices(outcome)
    and (outcome.cause is none) == (outcome.missing == 0)
    and match outcome.supply {
      some(supply) => is_supply_of(supply, night, index) and supply.missing == outcome.missing
      none => outcome.missing == outcome.bus.need()
    }
}

// The limits are blamed for just what the bus lacks beyond what it would without them.
spec fn has_its_site_cost(outcome: Outcome, unlimited: Night, index: Int) -> Bool {
  any usual: Int {
    lacks(unlimited, index, usual) and outcome.site_cost == max(0, outcome.missing - usual)
  }
}

pub fn outcomes_of(night: Night, reach: Reach) -> List<Outcome> {
  claim result.size == night.buses.size
  claim every index, outcome in result { is_outcome_of(outcome, night, index) }
  claim every index, outcome in result { has_its_site_cost(outcome, night.without_limits(), index) }

  outcomes = List.filled_by(night.buses.size, index => outcome_of(night, index, reach))
  if night.limits.is_empty() {
    prove every index, outcome in outcomes { lacks(night.without_limits(), index, outcome.missing) }
    return outcomes
  }

  unlimited = night.without_limits()
  List.filled_by(
    outcomes.size,
    index => compared(outcomes[index], outcome_of(unlimited, index, reach)),
  )
}

// `usual` is the same bus's outcome with no limits.
fn compared(outcome: Outcome, usual: Outcome) -> Outcome {
  Outcome {
    ..outcome,
    site_cost: max(0, outcome.missing - usual.missing),
    cause: if outcome.is_ready() { none } else { some(cause_under_limits(outcome, usual.cause)) },
  }
}

// A bus that would be short anyway has the reason that it would have then. But with a crew, the
// limits can change how long it waits, and the reason mustn't contradict the timeline.
fn cause_under_limits(outcome: Outcome, usual: Cause?) -> Cause {
  cause = usual else return :site_supply
  is_a_wait = cause is :late_cable(_) or (cause is :posts_busy and outcome.supply is not none)
  if not is_a_wait { return cause }
  waits_until = outcome.stretches().first()?.from else outcome.bus.leaves
  if waits_until > outcome.bus.arrives { :late_cable(waits_until) } else { :weak_post }
}

fn outcome_of(night: Night, index: Int, reach: Reach) -> Outcome {
  require 0 <= index < night.buses.size
  claim is_outcome_of(result, night, index) and result.site_cost == 0

  bus = night.buses[index]
  supply = supply_of(night, index)
  missing = supply?.missing else bus.need()
  bay = night.berths[index]?.bay
  cause = if missing == 0 { none } else { some(cause_of(bus, bay, supply, night, reach)) }
  Outcome { bus, bay, post: listed_post(night, index, supply), supply, missing, cause }
}

// A bus that waits in vain is still listed with its post if the planner chose that, or if only the
// limits keep it from a cable there.
fn listed_post(night: Night, index: Int, supply: Supply?) -> Post? {
  post = try night.berths[index]?.connection?.post
  is_listed = supply is not none
    or night.buses[index].chosen_post is not none
    or ever_has_a_cable(night.unlimited[post], index)
  if is_listed { night.posts[post] } else { none }
}

fn ever_has_a_cable(station: Station, bus: Int) -> Bool {
  user = station.users.find(bus) else panic("a connected bus is a user of its post")
  station.run.spells.any(spell => spell.cables[user] is not none)
}

// This is none for a bus that never gets a cable.
fn supply_of(night: Night, bus: Int) -> Supply? {
  require 0 <= bus < night.buses.size
  claim match result {
    some(supply) => is_supply_of(supply, night, bus) and supply.missing >= 0
    none => lacks(night, bus, night.buses[bus].need())
  }

  connection = try night.berths[bus]?.connection
  station = night.stations[connection.post]
  user = station.users.find(bus) else panic("a connected bus is a user of its post")
  stretches = stretches_of(station.run.spells, user)
  if stretches.is_empty() { return none }
  Supply {
    post: station.post,
    route: connection.route,
    stretches,
    missing: station.run.missing[user],
    is_passed_on: is_passed_on(station, user),
  }
}

fn is_passed_on(station: Station, user: Int) -> Bool {
  last = station.run.spells.last_where(spell => spell.cables[user] is not none) else return false
  station.run.spells.any(spell => spell.from >= last.to and spell.cables.has(last.cables[user]))
}

fn stretches_of(spells: [Spell], user: Int) -> List<Stretch> {
  proved require every spell in spells {
    0 <= user < spell.cables.size
      and user < spell.kw.size
      and (spell.cables[user] is not none or spell.kw[user] == 0)
  }

  claim energy_of(result) == spells.sum(spell => energy_in(spell, user))

  var stretches = List<Stretch>()
  for spell in spells {
    if spell.cables[user] is none { continue }
    if stretches.last() is some(last) and last.to == spell.from and last.kw == spell.kw[user] {
      stretches[stretches.size - 1].to = spell.to
    } else {
      stretches.push(Stretch { from: spell.from, to: spell.to, kw: spell.kw[user] })
    }
  }

  stretches
}

fn cause_of(bus: Bus, parked_in: Bay?, supply: Supply?, night: Night, reach: Reach) -> Cause {
  bay = parked_in else return why_no_bay(bus, night)
  plugged = supply else {
    seats = reach.seats_for(bus).filter(seat => seat.post is not none)
    if seats.is_empty() { return :out_of_reach }
    taken = night.berths.filter_map(berth => berth?.bay).filter(other => other != bay)
    are_all_taken = seats.all(seat => taken.has(reach.bays[seat.bay]))
    return if are_all_taken { :bays_taken } else { :posts_busy }
  }

  if bus.intake_kw * (bus.leaves - bus.arrives) < bus.need() { return :stay_too_brief }
  plugged_at = plugged.stretches[0].from
  lost_waiting = min(bus.intake_kw, plugged.post.charger.rated_kw) * (plugged_at - bus.arrives)
  if lost_waiting >= plugged.missing { :late_cable(plugged_at) } else { :weak_post }
}

fn why_no_bay(bus: Bus, night: Night) -> Cause {
  if bus.chosen_bay is none { return :no_bay }
  if not night.yard.bays().any(bay => bay.is_kept_for(bus)) { return :bay_too_short }
  holder = night.berths.find_where(berth => berth?.bay.number == bus.chosen_bay)
  :bay_shared(night.buses[holder else panic("a bay that's kept is never empty")].name)
}

pub fn Outcome.is_ready(self) -> Bool { @missing == 0 }

pub fn Outcome.is_in_chosen_bay(self) -> Bool { @bay is not none and @bus.chosen_bay is not none }

pub fn Outcome.is_at_chosen_post(self) -> Bool {
  @post is not none and @bus.chosen_post is not none
}

pub fn Outcome.stretches(self) -> List<Stretch> { @supply?.stretches else [] }

// The minute at which the bus has all that it needs.
pub fn Outcome.full_at(self) -> Int? {
  claim result is none or @missing == 0

  if @is_ready() { @stretches().last_where(it => it.kw > 0)?.to } else { none }
}

// How long before it leaves the bus is full.
pub fn Outcome.spare_minutes(self) -> Int? { @bus.leaves - try @full_at() }

pub fn Outcome.energy_by(self, minute: Int) -> Int {
  @stretches().sum(it => it.kw * (minute.clamp(it.from, it.to) - it.from))
}

// This is none while the bus has no cable.
pub fn Outcome.kw_at(self, minute: Int) -> Int? {
  @stretches().first_where(it => it.from <= minute < it.to)?.kw
}

pub fn Outcome.is_here_at(self, minute: Int) -> Bool { @bus.arrives <= minute < @bus.leaves }

pub fn do_limits_cost(outcomes: [Outcome]) -> Bool { outcomes.any(it => it.site_cost > 0) }

pub data Totals { ready: Int, short: Int, missing: Int }

pub fn totals_of(outcomes: [Outcome]) -> Totals {
  claim result.short == outcomes.count(it => it.missing != 0)
  claim result.ready + result.short == outcomes.size
  claim result.missing == outcomes.sum(it => it.missing)
  claim (result.short == 0) == every outcome in outcomes { outcome.missing == 0 }

  Totals {
    ready: outcomes.count(it => it.is_ready()),
    short: outcomes.count(it => not it.is_ready()),
    missing: outcomes.sum(it => it.missing),
  }
}

pub fn kw_at(station: Station, minute: Int) -> Int {
  spell = station.run.spells.first_where(it => it.from <= minute < it.to) else return 0
  spell.kw.sum()
}

// What all these posts draw together in each minute of the night.
pub fn draw_by_minute(stations: [Station]) -> List<Int> {
  claim result.size == night_end
    and every minute, kw in result { kw == site_draw(stations, minute) }

  var draw = List.filled(night_end, 0)
  for p, station in stations {
    for k, spell in station.run.spells {
      invariant every minute in 0..night_end {
        draw[minute] == site_draw(stations[..p], minute) + drawn_at(station.run.spells[..k], minute)
      }

      kw = spell.kw.sum()
      if kw == 0 { continue }
      for minute in spell.from..spell.to { draw[minute] += kw }
    }
  }

  draw
}

pub fn peak_kw(stations: [Station]) -> Int { draw_by_minute(stations).max() else 0 }
