import ../testing/builders { bay, lane, post, yard_of }

test "a copy of a bay extends its row, and takes the lowest free number" {
  yard = yard_of([bay(2, 100, 100), bay(3, 200, 20, heading: :east)])
  expect beside(yard.pieces[0], yard) == bay(1, 135, 100)
  expect beside(yard.pieces[1], yard) == bay(1, 200, 55, heading: :east)
}

test "a new post steps aside from a lane" {
  yard = yard_of([lane(1, 0, 140, 400, 50)])
  expect in_the_middle(new_post(usual_charger), yard) == post(1, 200, 135, kw: 150)
}

test "a piece isn't added if there's no room or no number for it" {
  expect in_the_middle(new_bay(:rigid), yard_of([lane(1, 0, 100, 400, 100)])) fails NotAdded.no_room
  full = yard_of(List.filled_by(26, i => post(i + 1, 10 + 10 * i, 10)))
  expect in_the_middle(new_post(usual_charger), full) fails NotAdded.too_many
}
