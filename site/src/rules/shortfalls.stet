// The matching weighs up a great many groups of buses, and only needs to know what they'd lack. So
// this runs a post's night as charging.stet does, but keeps no record of it, and looks only at the
// buses that are on its cables. No figure that the page shows comes from here.
import ./charging { Policy, handover_minutes }
import ./fleet { Bus, night_end }
import ./pieces { Charger }
import ./sharing { share }

// The energy that each bus still needs when it leaves, if the site has no limits.
pub fn shortfalls(charger: Charger, buses: [Bus], policy: Policy) -> List<Int> {
  var missing = buses.map(bus => bus.need()), unplug_at = buses.map(bus => Int(bus.leaves))
  var plugged = List<Int>()  // In the order of `buses`, which is how power is shared.
  var now = 0
  while now < night_end {
    var next = night_end
    if plugged.any(i => unplug_at[i] <= now) { plugged = plugged.filter(i => now < unplug_at[i]) }
    for i, bus in buses {
      if plugged.size == charger.cables { break }
      if bus.arrives > now {
        next = min(next, bus.arrives)
      } else if now < unplug_at[i] and not plugged.has(i) {
        plugged.push(i)
        for k in reverse 1..plugged.size {
          if plugged[k - 1] > plugged[k] { plugged.swap(k - 1, k) }
        }
      }
    }

    wants = List.filled_by(plugged.size, k => min(buses[plugged[k]].intake_kw, missing[plugged[k]]))
    kw = share(charger.rated_kw, wants, policy.sharing)
    for k, i in plugged {
      next = min(next, unplug_at[i])
      if kw[k] > 0 { next = min(next, now + missing[i] / kw[k]) }
    }

    for k, i in plugged {
      missing[i] -= kw[k] * (next - now)
      if policy.has_crew and missing[i] == 0 {
        unplug_at[i] = min(unplug_at[i], next + handover_minutes)
      }
    }

    now = next
  }

  missing
}
