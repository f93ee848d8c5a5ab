import ../testing/builders { bus }
import ./charging { Policy }
import ./pieces { Charger }

// Every post reaches every bay, which makes the most ways that there can be. The last post is the
// only one that's any use, so the best way is among the last to be tried.
test "six buses and four posts are tried to the end" {
  buses = List.filled_by(6, i => bus("{i}", (14 + 2 * i) % 24, (16 + 2 * i) % 24, 100))
  chargers = [1, 1, 1, 100].map(rated_kw => Charger { rated_kw, cables: 1, cable_length: 200 })
  posts: List<Int?> = [none, 0, 1, 2, 3]
  seats = posts.flat_map(post => List.filled_by(6, bay => Seat { bay, post }))
  var groups = Groups(buses, Policy {})
  empty = Seating(edit groups, 6, chargers)
  (best, is_exact) = try_every_way(edit groups, List.filled(6, seats), empty, empty)
  expect best.missing() == 0 and best.seats.all(seat => seat?.post == some(3))
  expect is_exact
  expect not try_every_way(edit groups, List.filled(6, seats), empty, empty, step_limit: 100).1
}

expect List.filled_by(7, depth => 6.pow(depth)).sum() <= max_steps
