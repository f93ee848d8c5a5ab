import ../testing/builders { bay, bus, depot_of, lane, post, yard_of }
import ../testing/nights { night_of }
import ../testing/random_depots { random_buses, random_row, random_yard, with_random_choices }
import ./geometry { Point }

test "a lane between a post and a bay leaves the bus parked but unplugged" {
  pieces = [bay(1, 100, 100), post(1, 115, 60)]
  buses = [bus("a", 22, 5, 100)]
  open = night_of(depot_of(yard_of(pieces), buses))
  expect open.stations[0].users == [0] and open.stations[0].run.missing == [0]

  cut_off = night_of(depot_of(yard_of(pieces + [lane(1, 0, 70, 400, 25)]), buses))
  expect cut_off.berths[0] is some(Berth { connection: none, .. })
  expect cut_off.stations[0].users == []
}

test "the order of the list of buses makes no difference" {
  seed = each(0..30)
  (yard, buses) = (random_yard(seed, bays: 6, posts: 3), random_buses(seed, 7))
  expect night_of(depot_of(yard, buses)) == night_of(depot_of(yard, buses.reversed()))
}

test "an empty depot has a night too" {
  expect night_of(depot_of(yard_of([]), [])).berths == []
  expect night_of(depot_of(yard_of([]), [bus("a", 22, 5, 100)])).berths == [none]
}

// Each of these yards differs in one way from the one that the routes and bays were found for.
test "a night is refused if the searches propose a route or a bay that the yard doesn't allow" {
  (long_bay, near_post) = (bay(1, 100, 100, body: :articulated), post(1, 115, 60))
  buses = [bus("a", 22, 5, 100, body: :articulated)]
  reach = Reach(yard_of([long_bay, near_post]))
  expect Night(depot_of(yard_of([long_bay, near_post]), buses), reach).stations[0].users == [0]

  pieces = each(
    [long_bay, near_post, lane(1, 0, 70, 400, 25)].list(),
    [long_bay, near_post, bay(2, 50, 64, heading: :east)].list(),
    [long_bay, post(1, 115, 60, length: 45)].list(),
    [long_bay, post(1, 110, 60)].list(),
    [bay(1, 100, 100), near_post].list(),
    [near_post].list(),
  )
  expect Night(depot_of(yard_of(pieces), buses), reach) fails BadBerth { bus: "a" }
}

test "the check refuses a shared bay, a short bay, a missing post and another socket's route" {
  yard = yard_of([bay(1, 100, 100), bay(2, 135, 100), post(1, 115, 60)])
  (a, b, posts) = (bus("a", 22, 5, 100), bus("b", 22, 6, 100), yard.posts())
  to_nose = Connection { post: 0, route: [Point { x: 115, y: 60 }, Point { x: 117, y: 103 }] }
  plugged = Berth { bay: yard.bays()[0], connection: to_nose }
  parked = Berth { bay: yard.bays()[1], connection: none }
  expect checked([plugged, parked], [a, b], yard, posts) == [some(plugged), some(parked)]

  expect checked(
    [plugged, Berth { ..plugged, connection: none }],
    [a, b],
    yard,
    posts,
  ) fails BadBerth { bus: "b" }
  expect checked(
    [plugged, parked],
    [a, Bus { ..b, body: :articulated }],
    yard,
    posts,
  ) fails BadBerth { bus: "b" }
  expect checked([plugged, parked], [a, b], yard, []) fails BadBerth { bus: "a" }
  expect checked([plugged, parked], [Bus { ..a, socket: :tail }, b], yard, posts) fails BadBerth {
    bus: "a",
  }
}

test "the check refuses any bay or post but a chosen one, and a chosen bay that's kept from its bus" {
  yard = yard_of([bay(1, 100, 100), bay(2, 135, 100), post(1, 115, 60), post(2, 300, 60)])
  (a, b, posts) = (bus("a", 22, 5, 100), bus("b", 22, 6, 100), yard.posts())
  to_nose = Connection { post: 0, route: [Point { x: 115, y: 60 }, Point { x: 117, y: 103 }] }
  berths: List<Berth?> = [Berth { bay: yard.bays()[0], connection: to_nose }, none]
  expect checked(berths, [Bus { ..a, chosen_bay: 1, chosen_post: 1 }, b], yard, posts) == berths

  (first, second, blamed) = each(
    (Bus { ..a, chosen_bay: 2 }, b, "a"),
    (Bus { ..a, chosen_post: 2 }, b, "a"),
    (a, Bus { ..b, chosen_bay: 1 }, "b"),
    (a, Bus { ..b, chosen_bay: 2 }, "b"),
  )
  expect checked(berths, [first, second], yard, posts) fails BadBerth { bus: blamed }
}

test "no real depot is refused" (seed: u32, is_a_row: Bool) {
  yard = if is_a_row {
    random_row(seed, bays: 6, posts: 3)
  } else {
    random_yard(seed, bays: 6, posts: 3)
  }

  depot = depot_of(yard, random_buses(seed, 6))
  expect night_of(depot) succeeds
  expect night_of(with_random_choices(depot, seed)) succeeds
}
