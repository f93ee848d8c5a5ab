import json
import ../testing/builders { bay, lane, post, yard_of }

test "bays may share a line of paint, but not overlap" {
  var yard = yard_of([bay(1, 100, 100)])
  expect yard.put(bay(2, 130, 100)) fails Misplaced.hits("Bay 1")
  yard.put(bay(2, 135, 100))
  expect yard.bays().size == 2
}

test "a post may stand between two buses, but not under one, in a lane or outside" {
  yard = yard_of([bay(1, 100, 100), bay(2, 135, 100), lane(1, 0, 0, 400, 50)])
  expect yard.objection_to(post(1, 135, 150)) is none
  expect yard.objection_to(post(1, 140, 150)) == some(:hits("Bay 2"))
  expect yard.objection_to(post(1, 135, 50)) == some(:hits("Lane 1"))
  expect yard.objection_to(post(1, 400, 150)) == some(:outside_fence)
  expect yard.objection_to(lane(2, 0, 0, 50, 300)) is none
}

test "a piece that's put again moves, and one that's removed goes alone" {
  var yard = yard_of([bay(1, 100, 100), post(1, 50, 50)])
  yard.put(bay(1, 105, 100))
  expect yard.pieces == [bay(1, 105, 100), post(1, 50, 50)]
  yard.remove(bay(1, 0, 0).id())
  expect yard.pieces == [post(1, 50, 50)]
}

test "the fence stops at the furthest piece" {
  var yard = yard_of([bay(1, 100, 100)])
  expect yard.resize(400, 225) fails Misplaced.hits("Bay 1")
  yard.resize(200, 230)
  expect yard.fence() == Rect { left: 0, top: 0, right: 200, bottom: 230 }
}

test "a saved yard whose bays overlap can't be read" {
  yard = yard_of([bay(1, 100, 100), bay(2, 135, 100)])
  expect json.try_decode<Yard>(json.encode(yard)) == yard
  expect json.try_decode<Yard>(json.encode(yard).replace("135", "130")) is none
}

test "nor can one that has a piece outside the fence, in a lane, under a bus or there twice" {
  saved = json.encode(yard_of([
    bay(1, 100, 100), post(1, 50, 60), post(2, 70, 61), lane(1, 0, 250, 300, 30),
  ]))
  (from, to) = each(
    (`"width":400`, `"width":299`),
    (`"y":250`, `"y":229`),
    (`"y":60`, `"y":260`),
    (`"x":50,"y":60`, `"x":110,"y":160`),
    (`"x":70`, `"x":55`),
    (`"number":2`, `"number":1`),
  )
  expect json.try_decode<Yard>(saved) is not none
  expect json.try_decode<Yard>(saved.replace(from, to)) is none
}
