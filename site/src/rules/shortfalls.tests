import random
import ../testing/random_depots { random_buses }
import ./charging { charge }
import ./sharing { Sharing }

test "the shortfalls are those of the whole night" (
  charger: Charger,
  buses: List<Bus>,
  policy: Policy,
) {
  expect shortfalls(charger, buses, policy) == charge(charger, buses, policy).missing
}

// Most of these wait for a cable, and half of the queues have many ties.
test "the shortfalls are those of the whole night in long queues too" {
  set_time_limit(2m)
  for seed in 0..5000 {
    var rng = random.new(u64(seed))
    buses = random_buses(seed, 1 + seed % 14).map(it => {
      if seed % 4 < 2 { return it }
      Bus { ..it, arrives: it.arrives / 60 * 60, leaves: it.leaves.ceil_div(120) * 120 }
    })

    charger = Charger { rated_kw: 1 + rng.below(400), cables: 1 + rng.below(4), cable_length: 80 }
    policy = Policy { sharing: Sharing.all[seed % 2], has_crew: rng.below(3) > 0 }
    expect shortfalls(charger, buses, policy) == charge(charger, buses, policy).missing
  }
}
