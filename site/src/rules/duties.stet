// What a post has to do in a night. A post that did nothing would keep the limits in charging.stet.
import ./charging { Policy, Run, Spell, energy_in, handover_minutes }
import ./fleet { Bus, night_end }
import ./pieces { Charger }

// What a bus still needs once these spells are over.
pub spec fn lack_after(spells: [Spell], i: Int, bus: Bus) -> Int {
  bus.need() - spells.sum(spell => energy_in(spell, i))
}

// When a bus is done with cables, as far as these spells show. That's when it leaves, or with a
// crew, ten minutes after it's full.
pub spec fn done_at(spells: [Spell], i: Int, bus: Bus, policy: Policy) -> Int {
  last = spells.last() else return bus.leaves
  before = done_at(spells[..spells.size - 1], i, bus, policy)
  is_called = policy.has_crew and lack_after(spells, i, bus) == 0
  if is_called { min(before, last.to + handover_minutes) } else { before }
}

spec fn cable_in(spell: Spell, i: Int) -> Int? { spell.cables.get(i) else none }

pub spec fn are_all_in_use(cables: [Int?], charger: Charger) -> Bool {
  every cable in 0..charger.cables { cables.has(cable) }
}

// A bus keeps its cable until it's done and no longer, and only waits while none is free.
spec fn has_its_cable(
  spell: Spell,
  earlier: [Spell],
  i: Int,
  bus: Bus,
  charger: Charger,
  policy: Policy,
) -> Bool {
  (cable, done) = (cable_in(spell, i), done_at(earlier, i, bus, policy))
  held = if earlier.last() is some(last) { cable_in(last, i) } else { none }
  (held is none or done <= spell.from or cable == held) and match cable {
    some(_) => spell.to <= done
    none => spell.to <= bus.arrives or done <= spell.from or are_all_in_use(spell.cables, charger)
  }
}

// The post is giving all that it has, or the site is drawing all that it may.
spec fn has_no_power_to_spare(spell: Spell, charger: Charger) -> Bool {
  spell.kw.sum() == charger.rated_kw or spell.is_site_at_limit
}

// A bus on a cable gets all that it can take, unless there's no more to give.
spec fn has_its_power(spell: Spell, earlier: [Spell], i: Int, bus: Bus, charger: Charger) -> Bool {
  most = min(bus.intake_kw, lack_after(earlier, i, bus))
  0 <= i < spell.cables.size
    and i < spell.kw.size
    and if spell.cables[i] is not none {
      spell.kw[i] == most or has_no_power_to_spare(spell, charger)
    }
}

pub spec fn spares_nothing(
  spell: Spell,
  earlier: [Spell],
  charger: Charger,
  buses: [Bus],
  policy: Policy,
) -> Bool {
  every i, bus in buses {
    has_its_cable(spell, earlier, i, bus, charger, policy)
      and has_its_power(spell, earlier, i, bus, charger)
  }
}

// The run lasts from noon to noon, and nothing is held back at any time in it.
pub spec fn is_diligent(run: Run, charger: Charger, buses: [Bus], policy: Policy) -> Bool {
  run.spells.first()?.from == some(0)
    and run.spells.last()?.to == some(night_end)
    and every k, spell in run.spells {
      spares_nothing(spell, run.spells[..k], charger, buses, policy)
    }
}

// Nothing more could have been done for the bus in this spell, without taking it from another.
spec fn is_at_a_limit(spell: Spell, i: Int, bus: Bus, charger: Charger) -> Bool {
  0 <= i < spell.cables.size and i < spell.kw.size and match spell.cables[i] {
    some(_) => spell.kw[i] == bus.intake_kw or has_no_power_to_spare(spell, charger)
    none =>
      spell.to <= bus.arrives or bus.leaves <= spell.from or are_all_in_use(spell.cables, charger)
  }
}

// The harm to avoid is a bus that leaves short while there was a cable and power to spare for it.
pub spec fn neglects_no_bus(run: Run, charger: Charger, buses: [Bus]) -> Bool {
  run.missing.size == buses.size and every i, bus in buses {
    run.missing[i] == 0 or every spell in run.spells { is_at_a_limit(spell, i, bus, charger) }
  }
}
