import ../testing/builders { bus }
import ../testing/random_depots { policy_for, random_buses }
import ./fleet { minute_at }

const one_cable = Charger { rated_kw: 60, cables: 1, cable_length: 80 }
const two_cables = Charger { ..one_cable, cables: 2 }

fn missing_kwh(charger: Charger, buses: [Bus], policy: Policy = Policy {}) -> List<Int> {
  charge(charger, buses, policy).missing.map(energy => energy / 60)
}

test "a bus is held back by the charger or by its own intake, whichever is less" {
  expect missing_kwh(one_cable, [bus("a", 22, 2, 240)]) == [0]
  expect missing_kwh(one_cable, [bus("a", 22, 2, 241)]) == [1]
  expect missing_kwh(one_cable, [bus("a", 22, 2, 240, intake: 50)]) == [40]
}

test "an even share leaves an early bus short, where serving it first doesn't" {
  buses = [bus("early", 22, 2, 200), bus("late", 22, 6, 200)]
  expect missing_kwh(two_cables, buses) == [80, 0]
  expect missing_kwh(two_cables, buses, policy: Policy { sharing: :first_out }) == [0, 0]
}

test "a cable passes on when its bus leaves, or with a crew, ten minutes after it's full" {
  buses = [bus("first", 22, 4, 60), bus("second", 22, 5, 400)]
  expect missing_kwh(one_cable, buses) == [0, 340]
  expect missing_kwh(one_cable, buses, policy: Policy { has_crew: true }) == [0, 50]
  spells = charge(one_cable, buses, Policy { has_crew: true }).spells
  expect spells.first_where(spell => spell.kw[1] > 0)?.from == some(minute_at(23, 10))
}

// Goes a minute at a time, and hands out a kilowatt at a time.
fn plain_power(charger: Charger, buses: [Bus], policy: Policy) -> List<List<Int>> {
  var missing = buses.map(one => one.need_kwh * 60), minutes_full = buses.map(_ => 0)
  var plugged = List<Int>(), night = List<List<Int>>()
  for now in 0..1440 {
    needs_cable = List.filled_by(buses.size, i => {
      buses[i].arrives <= now < buses[i].leaves and not (policy.has_crew and minutes_full[i] >= 10)
    })

    plugged.retain(i => needs_cable[i])
    for i in 0..buses.size {
      if needs_cable[i] and not plugged.has(i) and plugged.size < charger.cables { plugged.push(i) }
      if missing[i] == 0 { minutes_full[i] += 1 }
    }

    var kw = buses.map(_ => 0)
    for _ in 0..charger.rated_kw {
      hungry = plugged.filter(i => kw[i] < buses[i].intake_kw and missing[i] > 0)
      next = hungry.min_by(i => (if policy.sharing is :evenly { kw[i] } else { 0 }, i)) else break
      kw[next] += 1
      missing[next] -= 1
    }

    night.push(kw)
  }

  night
}

test "every minute's power matches a plain model" {
  seed = each(0..24)
  policy = policy_for(seed)
  charger = Charger { ..one_cable, rated_kw: 40 + 5 * seed, cables: 1 + seed % 3 }
  buses = random_buses(seed, 4)
  spells = charge(charger, buses, policy).spells
  by_minute = spells.flat_map(spell => List.filled(spell.to - spell.from, spell.kw))
  expect by_minute == plain_power(charger, buses, policy)
}
