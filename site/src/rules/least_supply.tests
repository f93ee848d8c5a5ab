import ../testing/builders { bay, bus, depot_of, period, post, yard_of }
import ../testing/nights { night_of }
import ../testing/plain_night { plain_night }
import ../testing/random_depots { limited_row }
import ./depot { Depot }
import ./yard { Yard }

fn with_site_limit(depot: Depot, site_kw: SiteKilowatts?) -> Depot {
  Depot { ..depot, limits: Limits { ..depot.limits, site_kw } }
}

fn energy_by_bus(depot: Depot) -> List<Int> {
  power = plain_night(depot)
  List.filled_by(depot.fleet.buses.size, bus => power.sum(kw => kw[bus]))
}

test "by a plain model, the least supply costs no bus anything, and 1 kW less does" {
  set_time_limit(3m)
  depot = limited_row(each(0..80))
  found = least_supply(night_of(depot))
  expect found == least_supply(night_of(with_site_limit(depot, each(none, some(7)))))
  blank = energy_by_bus(with_site_limit(depot, none))
  expect (found is none) == (blank.sum() == 0)

  least = found else return
  (at_least, below) =
    (energy_by_bus(with_site_limit(depot, least)), energy_by_bus(with_site_limit(depot, least - 1)))
  buses = List.filled_by(blank.size, i => i)
  expect buses.all(i => at_least[i] >= blank[i]) and buses.any(i => below[i] < blank[i])
}

test "the least supply can be 1 kW, and is none if the restricted hours let nothing be drawn" {
  depot = depot_of(yard_of([bay(1, 100, 100), post(1, 115, 90)]), [bus("a", 22, 5, 7)])
  expect least_supply(night_of(depot)) == some(1)
  shut = Depot { ..depot, limits: Limits { periods: [period(22, 5, 0)] } }
  expect least_supply(night_of(shut)) is none
}

test "the most posts, at the most power, need the highest limit" {
  var yard = Yard(1100, 300)
  for number in 1..=26 {
    yard.put(bay(number, 40 * number - 20, 100))
    yard.put(post(number, 40 * number - 3, 90, kw: 1000, length: 20))
  }

  buses = List.filled_by(26, i => bus("{i}", 22, 23, 1000, intake: 1000))
  expect least_supply(night_of(depot_of(yard, buses))) == some(26_000)
}
