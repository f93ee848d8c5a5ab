import ../testing/builders { bay, lane, yard_of }

test "the fans stop at a lane, the fence and the cable's end, and wrap round a bus" {
  yard = yard_of([bay(1, 20, 100), lane(1, 0, 40, 400, 30)])
  ends = fans_of(Spread(Ground(yard), Point { x: 15, y: 95 }, 82)).flat_map(fan => fan)
  expect ends.all(((x, y)) => x > -0.01 and y > 69.99 and (x - 15.0).hypot(y - 95.0) < 80.01)
  expect not ends.any(((x, y)) => 25.01 < x < 49.99 and y > 105.01)
  expect ends.any(((x, y)) => 50.0 < x < 55.0 and y > 140.0)
}
