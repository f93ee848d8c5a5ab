// Runs one charger through the night.
import json { Json }
import ./duties { are_all_in_use, done_at, is_diligent, neglects_no_bus, spares_nothing }
import ./fleet { Bus, night_end }
import ./pieces { Charger }
import ./sharing { Sharing, share }

// How long the night crew takes to move a cable off a bus that's full.
pub const handover_minutes = 10

// Without a crew, a cable stays in its bus until that leaves.
pub data Policy { sharing: Sharing = :evenly, has_crew: Bool = false }
pub Policy is Json

// A stretch of the night in which nothing changes. The lists have an item for each of the charger's
// buses: which cable it has, if any, and the power that it gets.
pub data Spell {
  from: Int,
  to: Int,
  cables: List<Int?>,
  kw: List<Int>,
  is_site_at_limit: Bool = false,  // Whether all the posts together draw the limit in force.
}

// `missing` is the energy that each bus still needs when it leaves.
pub data Run { spells: List<Spell>, missing: List<Int> }

// Each of these cables exists, and is in just one bus.
pub spec fn are_unshared(cables: [Int?], charger: Charger) -> Bool {
  every i in 0..cables.size {
    if cables[i] is some(cable) {
      0 <= cable < charger.cables and every j in 0..cables.size { i == j or cables[j] != cable }
    }
  }
}

// A bus only has a cable while it's in the depot, and only gets power through one.
pub spec fn is_possible_for(spell: Spell, i: Int, bus: Bus) -> Bool {
  0 <= i < spell.cables.size and i < spell.kw.size and match spell.cables[i] {
    some(_) =>
      bus.arrives <= spell.from and spell.to <= bus.leaves and 0 <= spell.kw[i] <= bus.intake_kw
    none => spell.kw[i] == 0
  }
}

pub spec fn is_safe(spell: Spell, charger: Charger, buses: [Bus]) -> Bool {
  spell.from < spell.to
    and spell.cables.size == buses.size
    and spell.kw.size == buses.size
    and spell.kw.sum() <= charger.rated_kw
    and are_unshared(spell.cables, charger)
    and every i in 0..buses.size { is_possible_for(spell, i, buses[i]) }
}

pub spec fn energy_in(spell: Spell, i: Int) -> Int {
  if 0 <= i < spell.kw.size { spell.kw[i] * (spell.to - spell.from) } else { 0 }
}

pub spec fn is_sound(run: Run, charger: Charger, buses: [Bus]) -> Bool {
  (every spell in run.spells { is_safe(spell, charger, buses) })
    and (every i in 1..run.spells.size { run.spells[i - 1].to == run.spells[i].from })
    and run.missing.size == buses.size
    and every i in 0..buses.size {
      run.missing[i] >= 0
        and run.missing[i] == buses[i].need() - run.spells.sum(spell => energy_in(spell, i))
    }
}

// One charger's night, as far as `now`. Buses that are earlier in the list are the first to get a
// free cable.
pub type Charging {
  pub readonly charger: Charger,
  pub readonly buses: [Bus],
  pub readonly policy: Policy,
  pub readonly run: Run,
  pub readonly now: Int,
  unplug_at: List<Int>,
}
  claim is_sound(@run, @charger, @buses) and neglects_no_bus(@run, @charger, @buses)
  claim 0 <= @now <= night_end
  claim (@run.spells.first()?.from else 0) == 0 and (@run.spells.last()?.to else 0) == @now
  claim @unplug_at.size == @buses.size and every i, bus in @buses {
    @unplug_at[i] <= bus.leaves
      and @unplug_at[i] == done_at(@run.spells, i, bus, @policy)
      and (@run.missing[i] == 0 or @unplug_at[i] == bus.leaves)
  }
  claim every k, spell in @run.spells {
    spares_nothing(spell, @run.spells[..k], @charger, @buses, @policy)
  }

// Which cable each bus has in the next minute, and the power that the charger would give it.
pub data Offer { cables: List<Int?>, kw: List<Int> }

// The charger's night if the site has no limits.
pub fn charge(charger: Charger, buses: [Bus], policy: Policy) -> Run {
  claim is_sound(result, charger, buses)
  claim is_diligent(result, charger, buses, policy)
  claim neglects_no_bus(result, charger, buses)
  claim every spell in result.spells { not spell.is_site_at_limit }
  claim terminates

  var charging = Charging(charger, buses, policy)
  while charging.now < night_end {
    decreases night_end - charging.now

    Offer { cables, kw } = charging.offer()
    to = charging.next_change(kw)
    charging.advance(Spell { from: charging.now, to, cables, kw })
  }

  charging.run
}

pub fn Charging.new(charger: Charger, buses: [Bus], policy: Policy) -> Charging {
  run = Run { spells: [], missing: buses.map(bus => bus.need()) }
  Charging { charger, buses, policy, run, now: 0, unplug_at: buses.map(bus => Int(bus.leaves)) }
}

spec fn Charging.want(self, cables: [Int?], i: Int) -> Int {
  if cables[i] is none { 0 } else { min(@buses[i].intake_kw, @run.missing[i]) }
}

// The cables have passed on as they should, and this is no more than the charger may give.
pub spec fn Charging.may_give(self, cables: [Int?], kw: [Int]) -> Bool {
  cables.size == kw.size == @buses.size
    and are_unshared(cables, @charger)
    and kw.sum() <= @charger.rated_kw
    and every i, bus in @buses {
      held = if @run.spells.last() is some(last) { last.cables[i] } else { none }
      0 <= kw[i] <= @want(cables, i)
        and if bus.arrives <= @now < @unplug_at[i] {
          (held is none or cables[i] == held)
            and (cables[i] is not none or are_all_in_use(cables, @charger))
        } else {
          cables[i] is none
        }
    }
}

spec fn Charging.gives_all(self, cables: [Int?], kw: [Int]) -> Bool {
  kw.sum() == @charger.rated_kw or every i in 0..@buses.size { kw[i] == @want(cables, i) }
}

// No bus arrives, is unplugged or gets too much before `to`.
pub spec fn Charging.can_keep_up(self, kw: [Int], to: Int) -> Bool {
  @now < to <= night_end and kw.size == @buses.size and every i, bus in @buses {
    (bus.arrives <= @now or to <= bus.arrives)
      and (@unplug_at[i] <= @now or to <= @unplug_at[i])
      and 0 <= kw[i]
      and kw[i] * (to - @now) <= @run.missing[i]
  }
}

pub spec fn Charging.may_go_on_to(self, spell: Spell) -> Bool {
  spell.from == @now
    and @may_give(spell.cables, spell.kw)
    and @can_keep_up(spell.kw, spell.to)
    and (spell.is_site_at_limit or @gives_all(spell.cables, spell.kw))
}

pub spec fn Charging.follows(self, before: Charging, spell: Spell) -> Bool {
  @charger == before.charger
    and @buses == before.buses
    and @policy == before.policy
    and @run.spells == before.run.spells + [spell]
}

pub fn Charging.offer(self) -> Offer {
  claim @may_give(result.cables, result.kw) and @gives_all(result.cables, result.kw)

  var cables = @run.spells.last()?.cables else List<Int?>.filled(@buses.size, none)
  move_cables(edit cables, @charger, @buses, @unplug_at, @now)
  kw = share(@charger.rated_kw, wants(@buses, cables, @run.missing), @policy.sharing)
  Offer { cables, kw }
}

// How long the buses can go on getting this power.
pub fn Charging.next_change(self, kw: [Int]) -> Int {
  proved require @now < night_end and kw.size == @buses.size
  proved require every i in 0..kw.size { 0 <= kw[i] <= @run.missing[i] }
  claim @can_keep_up(kw, result)

  next_change(@buses, @unplug_at, @run.missing, kw, @now)
}

pub fn Charging.advance(edit self, take spell: Spell) {
  proved require @may_go_on_to(spell)
  claim @follows(old self, old spell)

  @now = spell.to
  @run.record(spell, @charger, @buses)
  if @policy.has_crew { call_crew(edit @unplug_at, @run.missing, @now) }
}

// Frees the cables of buses that are done with them, and gives those to buses that are waiting.
fn move_cables(
  edit cables: List<Int?>,
  charger: Charger,
  buses: [Bus],
  unplug_at: [Int],
  now: Int,
) {
  proved require cables.size == buses.size == unplug_at.size and are_unshared(cables, charger)
  claim cables.size == buses.size and are_unshared(cables, charger)
  claim every i in 0..buses.size { cables[i] is none or buses[i].arrives <= now < unplug_at[i] }
  claim every i in 0..buses.size {
    if buses[i].arrives <= now < unplug_at[i] {
      ((old cables)[i] is none or cables[i] == (old cables)[i])
        and (cables[i] is not none or are_all_in_use(cables, charger))
    }
  }

  for i, bus in buses {
    if not (bus.arrives <= now < unplug_at[i]) { cables[i] = none }
  }

  for i, bus in buses {
    if cables[i] is none and bus.arrives <= now < unplug_at[i] {
      cables[i] = free_cable(cables, charger)
    }
  }
}

fn free_cable(cables: [Int?], charger: Charger) -> Int? {
  claim if result is some(cable) { 0 <= cable < charger.cables and not cables.has(cable) }
  claim if result is none { are_all_in_use(cables, charger) }

  for cable in 0..charger.cables {
    if not cables.has(cable) { return cable }
  }

  none
}

// In its last minute, a bus takes only what it lacks.
fn wants(buses: [Bus], cables: [Int?], missing: [Int]) -> List<Int> {
  List.filled_by(buses.size, i => if cables[i] is none {
    0
  } else {
    min(buses[i].intake_kw, missing[i])
  })
}

// The next minute at which a bus arrives, is unplugged, or can't take a minute more at its power.
fn next_change(buses: [Bus], unplug_at: [Int], missing: [Int], kw: [Int], now: Int) -> Int {
  proved require buses.size == unplug_at.size == missing.size == kw.size and now < night_end
  proved require every i in 0..buses.size { 0 <= kw[i] <= missing[i] }
  claim now < result <= night_end
  claim every bus in buses { bus.arrives <= now or result <= bus.arrives }
  claim every i in 0..buses.size { kw[i] * (result - now) <= missing[i] }
  claim every i in 0..buses.size { unplug_at[i] <= now or result <= unplug_at[i] }

  var next = night_end
  for i, bus in buses {
    if bus.arrives > now { next = min(next, bus.arrives) }
    if unplug_at[i] > now { next = min(next, unplug_at[i]) }
    if kw[i] > 0 { next = min(next, now + missing[i] / kw[i]) }
  }

  next
}

fn Run.record(edit self, take spell: Spell, charger: Charger, buses: [Bus]) {
  proved require is_sound(self, charger, buses) and is_safe(spell, charger, buses)
  proved require if @spells.last() is some(last) { last.to == spell.from }
  proved require every i in 0..buses.size { energy_in(spell, i) <= @missing[i] }
  claim is_sound(self, charger, buses) and @spells == old @spells + [old spell]

  @missing = List.filled_by(buses.size, i => @missing[i] - spell.kw[i] * (spell.to - spell.from))
  @spells.push(spell)
}

fn call_crew(edit unplug_at: List<Int>, missing: [Int], now: Int) {
  proved require missing.size == unplug_at.size
  claim unplug_at.size == (old unplug_at).size
  claim every i, before in old unplug_at {
    unplug_at[i] == if missing[i] == 0 { min(before, now + handover_minutes) } else { before }
  }

  for i in 0..unplug_at.size {
    if missing[i] == 0 { unplug_at[i] = min(unplug_at[i], now + handover_minutes) }
  }
}
