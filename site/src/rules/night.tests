import ./helpers { bay, bus, depot_of, lane, post, random_buses, random_yard, yard_of }

fn night_of(depot: Depot) -> Night { Night(depot, Reach(depot.yard)) }

test "a lane between a post and a bay leaves the bus parked but unplugged" {
  pieces = [bay(1, 100, 100), post(1, 115, 60)]
  buses = [bus("a", 22, 5, 100)]
  open = night_of(depot_of(yard_of(pieces), buses))
  expect open.stations[0].users == [0] and open.stations[0].run.missing == [0]

  cut_off = night_of(depot_of(yard_of(pieces + [lane(1, 0, 70, 400, 25)]), buses))
  expect cut_off.berths[0] is some(Berth { connection: none, .. })
  expect cut_off.stations[0].users == []
}

test "the order of the list of buses makes no difference" {
  seed = each(0..30)
  (yard, buses) = (random_yard(seed, bays: 6, posts: 3), random_buses(seed, 7))
  expect night_of(depot_of(yard, buses)) == night_of(depot_of(yard, buses.reversed()))
}

test "an empty depot has a night too" {
  expect night_of(depot_of(yard_of([]), [])).berths == []
  expect night_of(depot_of(yard_of([]), [bus("a", 22, 5, 100)])).berths == [none]
}
