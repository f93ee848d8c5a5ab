import ../testing/builders { bay, lane, post, yard_of }

// The bus covers x 105 to 130 and y 105 to 225. Its front right plug is at (132, 130).
fn allows(length: Int, bends: [(Int, Int)], others: [Piece] = []) -> Bool {
  yard = yard_of([bay(1, 100, 100), post(1, 90, 130, length: length)] + others)
  route = bends.map(((x, y)) => Point { x, y })
  is_allowed(yard, yard.posts()[0], yard.bays()[0], :front_right, route)
}

const round_the_nose = [(90, 130), (103, 103), (132, 103), (132, 130)]

test "a route has to fit the cable, with its plug" {
  expect allows(30 + 29 + 27 + 2, round_the_nose)
  expect not allows(30 + 29 + 27 + 1, round_the_nose)
}

test "a route can't pass under the bus, cross a lane or leave the yard" {
  expect not allows(200, [(90, 130), (132, 130)])
  expect not allows(200, round_the_nose, others: [lane(1, 80, 100, 20, 20)])
  expect not allows(200, [(90, 130), (90, -1), (132, 130)])
}

test "a route has to join the post to the plug" {
  expect not allows(200, round_the_nose[1..])
  expect not allows(200, round_the_nose[..3])
  expect not allows(200, [])
}
