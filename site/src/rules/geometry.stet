// Points, rectangles and straight lines on the ground. Every length is a whole number of
// decimetres, so no answer here depends on rounding. x runs east and y runs south.

// This is far more than any yard needs, and keeps products of coordinates small.
pub type Coordinate = Int where -100_000 <= it <= 100_000

// No two points are as far apart as this.
const max_distance = 300_000

pub data Point { x: Coordinate, y: Coordinate }

// A rectangle includes its edges.
pub data Rect { left: Coordinate, top: Coordinate, right: Coordinate, bottom: Coordinate }

pub fn Rect.width(self) -> Int { @right - @left }

pub fn Rect.depth(self) -> Int { @bottom - @top }

pub fn Rect.middle(self) -> Point { Point { x: (@left + @right) / 2, y: (@top + @bottom) / 2 } }

pub fn Rect.has(self, point: Point) -> Bool {
  @left <= point.x <= @right and @top <= point.y <= @bottom
}

pub fn Rect.encloses(self, inner: Rect) -> Bool {
  claim if result {
    every spot: Point {
      if inner.has(spot) { @has(spot) }
    }
  }

  @left <= inner.left and inner.right <= @right and @top <= inner.top and inner.bottom <= @bottom
}

// Rectangles that only share an edge don't overlap.
pub fn Rect.overlaps(self, other: Rect) -> Bool {
  @left < other.right and other.left < @right and @top < other.bottom and other.top < @bottom
}

// A negative margin shrinks the rectangle.
pub fn Rect.grown(self, margin: Int) -> Rect {
  Rect {
    left: @left - margin,
    top: @top - margin,
    right: @right + margin,
    bottom: @bottom + margin,
  }
}

pub fn Rect.corners(self) -> List<Point> {
  [
    Point { x: @left, y: @top },
    Point { x: @right, y: @top },
    Point { x: @right, y: @bottom },
    Point { x: @left, y: @bottom },
  ]
}

pub fn Point.square(self, radius: Int) -> Rect {
  Rect { left: @x - radius, top: @y - radius, right: @x + radius, bottom: @y + radius }
}

pub fn squared_distance(from: Point, to: Point) -> Int {
  (to.x - from.x) * (to.x - from.x) + (to.y - from.y) * (to.y - from.y)
}

// This is rounded up, so a cable is never thought to reach further than it does.
pub fn distance(from: Point, to: Point) -> Int {
  claim result >= 0 and result * result >= squared_distance(from, to)
  claim never panics
  claim terminates

  squared = squared_distance(from, to)
  var length = F64(squared).sqrt().to_int_clamped(0, max_distance)
  while length * length < squared { length += 1 }

  length
}

// Whether the rectangle has the point that divides the line in the ratio `behind` to `ahead`. Both
// sides are multiplied by the ratio's total, which keeps them whole.
spec fn has_point_between(rect: Rect, from: Point, to: Point, behind: Int, ahead: Int) -> Bool {
  total = behind + ahead
  behind >= 0
    and ahead >= 0
    and total > 0
    and rect.left * total <= from.x * ahead + to.x * behind <= rect.right * total
    and rect.top * total <= from.y * ahead + to.y * behind <= rect.bottom * total
}

// No point of the line is in the rectangle, or even on its edge.
pub spec fn never_touches(from: Point, to: Point, rect: Rect) -> Bool {
  every behind: Int {
    every ahead: Int { not has_point_between(rect, from, to, behind, ahead) }
  }
}

// This is positive on one side of the line through `from` and `to`, and negative on the other.
fn side(from: Point, to: Point, x: Coordinate, y: Coordinate) -> Int {
  (to.x - from.x) * (y - from.y) - (to.y - from.y) * (x - from.x)
}

fn is_beyond_an_edge(from: Point, to: Point, rect: Rect) -> Bool {
  max(from.x, to.x) < rect.left
    or min(from.x, to.x) > rect.right
    or max(from.y, to.y) < rect.top
    or min(from.y, to.y) > rect.bottom
}

fn passes_to_one_side(from: Point, to: Point, rect: Rect) -> Bool {
  a = side(from, to, rect.left, rect.top)
  b = side(from, to, rect.right, rect.top)
  c = side(from, to, rect.right, rect.bottom)
  d = side(from, to, rect.left, rect.bottom)
  (a > 0 and b > 0 and c > 0 and d > 0) or (a < 0 and b < 0 and c < 0 and d < 0)
}

pub fn misses(from: Point, to: Point, rect: Rect) -> Bool {
  claim if result { never_touches(from, to, rect) }

  is_missed = is_beyond_an_edge(from, to, rect) or passes_to_one_side(from, to, rect)
  prove every behind: Int {
    every ahead: Int {
      not (is_missed and has_point_between(rect, from, to, behind, ahead))
    }
  } by {
    shared_point_is_found(rect, from, to, behind, ahead)
  }

  is_missed
}

proof fn shared_point_is_found(rect: Rect, from: Point, to: Point, behind: Int, ahead: Int) {
  claim if has_point_between(rect, from, to, behind, ahead) {
    not is_beyond_an_edge(from, to, rect) and not passes_to_one_side(from, to, rect)
  }

  if not has_point_between(rect, from, to, behind, ahead) { return }
  lies_between_ends(from.x, to.x, rect.left, rect.right, behind, ahead)
  lies_between_ends(from.y, to.y, rect.top, rect.bottom, behind, ahead)

  // The shared point is on the line, so the corners furthest to each side can't be on the same one.
  (dx, dy) = (to.x - from.x, to.y - from.y)
  is_between_products(from.x, dx, rect.left, rect.right, dy, behind, ahead)
  is_between_products(from.y, dy, rect.top, rect.bottom, dx, behind, ahead)
}

proof fn lies_between_ends(from: Int, to: Int, low: Int, high: Int, behind: Int, ahead: Int) {
  require behind >= 0 and ahead >= 0 and behind + ahead > 0
  require low * (behind + ahead) <= from * ahead + to * behind <= high * (behind + ahead)
  claim max(from, to) >= low and min(from, to) <= high
}

proof fn is_between_products(
  from: Int,
  run: Int,
  low: Int,
  high: Int,
  factor: Int,
  behind: Int,
  ahead: Int,
) {
  require behind >= 0 and ahead >= 0 and behind + ahead > 0
  require low * (behind + ahead) <= from * ahead + (from + run) * behind <= high * (behind + ahead)
  claim min(factor * (low - from), factor * (high - from)) * (behind + ahead)
    <= factor * run * behind
  claim max(factor * (low - from), factor * (high - from)) * (behind + ahead)
    >= factor * run * behind
}
