// A model of the night that goes a minute and a kilowatt at a time. It shares no code with the
// charging that it checks.
import ../rules/depot { Depot }
import ../rules/fleet { Bus }
import ../rules/limits { Limits }
import ../rules/sharing { Sharing }
import ./nights { night_of }

// Hands out a kilowatt at a time, to the buses that haven't had their `most`.
fn hand_out(kilowatts: Int, most: [Int], buses: [Bus], sharing: Sharing) -> List<Int> {
  var kw = most.map(_ => 0)
  for _ in 0..kilowatts {
    hungry = List.filled_by(most.size, i => i).filter(i => kw[i] < most[i])
    next = hungry.min_by(i => {
      (if sharing is :evenly { kw[i] } else { 0 }, buses[i].leaves, buses[i].name[..])
    }) else break

    kw[next] += 1
  }

  kw
}

// What each bus gets in each minute. It takes only the matching from the page.
pub fn plain_night(depot: Depot) -> List<List<Int>> {
  (matched, policy) = (night_of(Depot { ..depot, limits: Limits {} }), depot.policy)
  buses = matched.buses
  var missing = buses.map(it => it.need_kwh * 60), minutes_full = buses.map(_ => 0)
  var plugged = matched.posts.map(_ => List<Int>()), night = List<List<Int>>()
  for now in 0..1440 {
    needs_cable = List.filled_by(buses.size, i => {
      buses[i].arrives <= now < buses[i].leaves and not (policy.has_crew and minutes_full[i] >= 10)
    })

    var kw = buses.map(_ => 0)
    for p, edit on_cables in plugged {
      charger = matched.posts[p].charger
      on_cables.retain(i => needs_cable[i])
      for i, berth in matched.berths {
        is_waiting = berth?.connection?.post == some(p) and needs_cable[i] and not on_cables.has(i)
        if is_waiting and on_cables.size < charger.cables { on_cables.push(i) }
      }

      var most = buses.map(_ => 0)
      for i in on_cables { most[i] = min(buses[i].intake_kw, missing[i]) }
      for i, given in hand_out(charger.rated_kw, most, buses, policy.sharing) { kw[i] += given }
    }

    var limit: Int = depot.limits.site_kw else 1_000_000
    for hours in depot.limits.periods {
      if hours.from <= now and now < hours.to and hours.kw < limit { limit = hours.kw }
    }

    if kw.sum() > limit { kw = hand_out(limit, kw, buses, policy.sharing) }
    for i in 0..buses.size {
      if missing[i] == 0 { minutes_full[i] += 1 }
      missing[i] -= kw[i]
    }

    night.push(kw)
  }

  night
}
