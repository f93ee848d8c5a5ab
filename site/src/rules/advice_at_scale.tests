// The advice in large depots that have too few posts. A clock would give another answer on each
// machine, so its work is measured by the memory that it gets through.
import sim
import ./advice { Advice, advise }
import ./depot { Depot }
import ./fleet { to_kwh }
import ./helpers { long_rows, night_of, thinned_city }
import ./outcomes { Totals, outcomes_of, totals_of }
import ./pieces { Charger }
import ./placing { usual_charger }
import ./reach { Reach }

fn totals_in(depot: Depot) -> Totals { totals_of(outcomes_of(night_of(depot), Reach(depot.yard))) }

// Returns the advice, and the megabytes that were allocated for it.
fn measured(depot: Depot, charger: Charger) -> (Advice, Int) {
  var advice = Advice.no_post_helps
  bytes = sim.bytes_allocated(() => advice = advise(depot, charger))
  (advice, bytes / 1_000_000)
}

test "with too few posts, the advice takes a quarter of the work that it did, and is nearly as good" {
  set_time_limit(10m)
  (depot, short, missing, least_saving, megabytes_before) =
    each((thinned_city(), 21, 2452, 1397, 45_185), (long_rows(), 28, 2330, 1348, 119_061))
  now = totals_in(depot)
  expect (now.short, to_kwh(now.missing)) == (short, missing)
  (:add_post(best, _), megabytes) = measured(depot, usual_charger) else panic("a post helps")
  expect megabytes * 4 <= megabytes_before
  expect best.saving >= least_saving * 60

  var placed = copy depot
  placed.yard.put(:post(best.post))
  expect best.totals == totals_in(placed) and best.saving <= now.missing - best.totals.missing
}
