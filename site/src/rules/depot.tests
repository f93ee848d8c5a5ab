import json
import ../testing/builders { bay, bus, choices_in, choose, depot_of, fleet_of, lane, post, yard_of }
import ../testing/random_depots { random_buses }

test "no two buses have one name" {
  (a, b) = (bus("a", 22, 5, 100), bus("b", 22, 5, 100))
  var fleet = fleet_of([a, b])
  expect fleet.add(bus("a", 23, 6, 50)) fails FleetRefusal.name_taken
  expect fleet.replace("b", b, bus("a", 23, 6, 50)) fails FleetRefusal.name_taken
  fleet.replace("a", a, bus("c", 23, 6, 50))
  fleet.remove("b")
  expect fleet.buses == [bus("c", 23, 6, 50)]
}

test "a saved fleet that has a name twice, or a bus that leaves as it arrives, can't be read" {
  saved = json.encode(fleet_of([bus("one", 22, 5, 100), bus("two", 23, 6, 100)]))
  expect json.try_decode<Fleet>(saved) is not none
  expect json.try_decode<Fleet>(saved.replace("two", "one")) is none
  expect json.try_decode<Fleet>(saved.replace(`"leaves":1020`, `"leaves":600`)) is none
}

test "a full fleet takes no more" {
  var fleet = fleet_of(random_buses(1, max_buses))
  expect fleet.add(bus("a", 23, 6, 50)) fails FleetRefusal.too_many
}

test "a spare name counts on from the last bus, past any that are taken" {
  expect Fleet().spare_name() == "1"
  expect fleet_of([bus("102", 22, 5, 100), bus("101", 22, 5, 100)]).spare_name() == "103"
}

// A bay, a post and a lane all have the number 1.
test "removing a piece sets just the choices of it back to Any" {
  pieces = [bay(1, 100, 100), bay(2, 135, 100), post(1, 130, 80), lane(1, 0, 230, 300, 50)]
  plain = depot_of(yard_of(pieces), [bus("a", 22, 5, 100), bus("b", 22, 5, 100)])
  chosen = choose(choose(plain, "a", bay: 1, post: 1), "b", bay: 2, post: 1)
  left = pieces.map(piece => {
    var depot = copy chosen
    depot.remove_piece(piece)
    expect depot.yard.pieces == pieces.filter(other => other != piece)
    choices_in(depot)
  })

  expect left[0] == [(none, 1), (2, 1)] and left[1] == [(1, 1), (none, 1)]
  expect left[2] == [(1, none), (2, none)] and left[3] == choices_in(chosen)
}
