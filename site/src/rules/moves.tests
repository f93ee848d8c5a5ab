import ../testing/builders { bay, lane }

expect [-8, -7, -2, 2, 3, 10].map(snapped) == [-10, -5, 0, 0, 5, 10]
expect moved(bay(1, 100, 100), -500, 5) == bay(1, 0, 105)

test "a turn keeps a piece's middle, and four bring it back" {
  expect turned(bay(1, 100, 100)) == bay(1, 55, 145, heading: :east)
  piece = each(bay(1, 100, 100), lane(1, 100, 100, 125, 50))
  expect turned(turned(turned(turned(piece)))) == piece
}
