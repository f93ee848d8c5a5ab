import ../testing/nights { night_of }
import ../testing/plain_night { plain_night }
import ../testing/random_depots { limited_row }
import ./depot { Depot }
import ./fleet { minute_at }
import ./samples { Sample }
import ./sharing { Sharing }

// What each of the night's buses gets, minute by minute.
fn power_of(depot: Depot) -> List<List<Int>> {
  night = night_of(depot)
  var power = List.filled(night_end, List.filled(night.buses.size, 0))
  for station in night.stations {
    for spell in station.run.spells {
      for minute in spell.from..spell.to {
        for k, user in station.users { power[minute][user] = spell.kw[k] }
      }
    }
  }

  power
}

test "the limit is divided among all the buses, and none gets more than its post would give" {
  (sharing, site_kw, expected) = each(
    (Sharing.evenly, 26_000, [75, 75, 100]),
    (:evenly, 240, [75, 75, 90]),
    (:evenly, 200, [67, 67, 66]),
    (:first_out, 180, [100, 50, 30]),
  )

  depot = Depot {
    ..Sample.riverside.depot(),
    policy: Policy { sharing },
    limits: Limits { site_kw },
  }

  names = depot.buses_by_departure().map(bus => bus.name)
  kw = power_of(depot)[minute_at(19, 45)]
  expect ["211", "101", "102"].filter_map(name => names.find(name)).map(bus => kw[bus]) == expected
}

test "every minute's power matches a plain model" {
  set_time_limit(3m)
  depot = limited_row(each(0..120))
  expect power_of(depot) == plain_night(depot)
}

test "the limits move no bus, and one that's never reached changes no bus's power" {
  depot = limited_row(each(0..24))
  free = Depot { ..depot, limits: Limits {} }
  expect night_of(depot).berths == night_of(free).berths
  expect power_of(Depot { ..depot, limits: Limits { site_kw: 26_000 } }) == power_of(free)
}
