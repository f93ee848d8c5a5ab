type Small = Int where 0 <= it <= 8

const box = Rect { left: 2, top: 2, right: 5, bottom: 6 }

fn at(x: Int, y: Int) -> Point { Point { x, y } }

expect distance(at(0, 0), at(3, 4)) == 5
expect distance(at(7, 7), at(7, 7)) == 0
expect distance(at(0, 0), at(-1, 1)) == 2

test "a line that grazes an edge or a corner doesn't miss" {
  expect not misses(at(2, 0), at(2, 8), box)
  expect not misses(at(0, 4), at(4, 0), box)
  expect misses(at(0, 3), at(3, 0), box)
}

test "rectangles that are side by side don't overlap" {
  expect not box.overlaps(Rect { ..box, left: 5, right: 8 })
  expect box.overlaps(Rect { ..box, left: 4, right: 8 })
}

// A line this short can only meet an edge at a multiple of 1/840 of its length.
test "a line misses a box just when a walk along it does" (a: Small, b: Small, c: Small, d: Small) {
  scaled = Rect { left: 2 * 840, top: 2 * 840, right: 5 * 840, bottom: 6 * 840 }
  walk = List.filled_by(841, step => at(a * 840 + (c - a) * step, b * 840 + (d - b) * step))
  expect misses(at(a, b), at(c, d), box) == not walk.any(point => scaled.has(point))
}

test "a distance is the least whole length that's enough" (from: Point, to: Point) {
  length = distance(from, to)
  expect length == 0 or (length - 1) * (length - 1) < squared_distance(from, to)
}

expect distance(at(-100_000, -100_000), at(100_000, 100_000)) == 282_843
