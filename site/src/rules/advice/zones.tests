test "joining zones loses no spot, and keeps the least awkward of each square" {
  zones: List<Zone> = List.filled_by(400, i => {
    spot = Point { x: i % 20 * 5, y: i / 20 * 5 }
    Zone { targets: [], spots: [spot], best: spot, awkwardness: 400 - i }
  })

  grid = Grid { step: 5, zones }
  expect grid.joined_down_to(400).size == 400
  joined = grid.joined_down_to(100)
  expect joined.size == 100 and joined.all(it => it.best.x % 10 == 5 and it.best.y % 10 == 5)
  expect Set.of(joined.flat_map(it => it.spots)) == Set.of(zones.map(it => it.best))
}
