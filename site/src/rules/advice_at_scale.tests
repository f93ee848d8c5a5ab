// The advice in large depots that have too few posts. A clock would give another answer on each
// machine, so its work is measured by the memory that it gets through.
import random
import sim
import ../testing/builders { bay, bus, depot_of, post }
import ../testing/large_depots { long_rows, thinned_city }
import ../testing/nights { totals_in }
import ./advice { Advice, advise }
import ./charging { Policy }
import ./depot { Depot }
import ./fleet { to_kwh }
import ./limits { Limits }
import ./pieces { Charger }
import ./placing { usual_charger }
import ./sharing { Sharing }

// Returns the advice, and the megabytes that were allocated for it.
fn measured(depot: Depot, charger: Charger) -> (Advice, Int) {
  var advice = Advice.no_post_helps
  bytes = sim.bytes_allocated(() => advice = advise(depot, charger))
  (advice, bytes / 1_000_000)
}

// `unbounded_megabytes` is what it takes to estimate every zone, with a record of each post's
// night.
test "with too few posts, the advice takes at most a quarter of the unbounded work, and saves enough" {
  set_time_limit(10m)
  (depot, short, missing, least_saving, unbounded_megabytes) =
    each((thinned_city(), 21, 2452, 1397, 45_185), (long_rows(), 28, 2330, 1348, 119_061))
  now = totals_in(depot)
  expect (now.short, to_kwh(now.missing)) == (short, missing)
  (:add_post(best, _), megabytes) = measured(depot, usual_charger) else panic("a post helps")
  expect megabytes * 4 <= unbounded_megabytes
  expect best.saving >= least_saving * 60

  var placed = copy depot
  placed.yard.put(:post(best.post))
  expect best.totals == totals_in(placed) and best.saving <= now.missing - best.totals.missing
}

test "in two depots with too few posts, the advice marks a known spot" {
  set_time_limit(10m)
  (depot, spot, kwh, short) =
    each((thinned_city(), (320, 240), 1544, 20), (long_rows(), (460, 160), 1501, 22))
  :add_post(best, _) = advise(depot, usual_charger) else panic("a post helps")
  expect (best.post.x, best.post.y) == spot
  expect to_kwh(best.saving) == kwh and best.totals.short == short
}

// The long rows, with any number of posts of any kind, which have too little power among them.
fn starved_rows(seed: Int) -> Depot {
  var rng = random.new(u64(seed)), depot = long_rows()
  for it in depot.yard.posts() { depot.remove_piece(:post(it)) }
  count = [8, 25, 3, 14][seed % 4]
  (kw, cables, length) = ((700 + rng.below(700)) / count, 2 + rng.below(3), 140 + rng.below(61))
  for i in 0..count {
    depot.yard.put(post(i + 1, 60 + 1150 / count * i, 170, kw: kw, cables: cables, length: length))
  }

  policy = Policy { sharing: Sharing.all[rng.below(2)], has_crew: seed % 3 < 2 }
  Depot {
    ..depot,
    policy,
    limits: Limits { site_kw: if seed % 5 == 4 { some(800) } else { none } },
  }
}

test "in the largest depots, however short they are, the advice takes a bounded amount of work" {
  set_time_limit(10m)
  seed = each(0..8)
  largest = Charger { rated_kw: 300, cables: 4, cable_length: 200 }
  (advice, megabytes) = measured(starved_rows(seed), if seed < 4 { usual_charger } else { largest })
  expect megabytes <= 10_000
  expect advice is :add_post(_, _) or seed % 5 == 4
}

// The articulated buses need most, and their bays are far from the crowd of other sockets.
test "in a slow depot, the advice still finds the few bays where a post makes up most" {
  set_time_limit(10m)
  rows = long_rows()
  var yard = copy rows.yard
  yard.resize(1240, 700)
  for i in 0..2 { yard.put(bay(59 + i, 900 + 45 * i, 480, body: :articulated)) }
  buses =
    rows.fleet.buses[..58] + ["901", "902"].map(name => bus(name, 18, 7, 950, body: :articulated))
  :add_post(best, _) =
    advise(depot_of(yard, buses, policy: rows.policy), usual_charger) else panic("a post helps")
  expect best.served().map(it => it.bus.name) == ["901", "902"] and best.saving >= 1800 * 60
}
