// The ground that a post's cables can cover, to show on the plan. It's a close picture, and no
// matching depends on it.
import ./geometry { Point, Rect }
import ./routing { Bend, Ground, Spread }

const rays = 120
const full_turn = 6.283185307179586

// From each place where it can bend, a cable sweeps a fan. Together they're all that it covers.
pub fn fans_of(spread: Spread) -> List<List<(F64, F64)>> {
  spread.bends.map(bend => List.filled_by(rays, ray => {
    // Half a step keeps every ray off the axes, so nothing below divides by zero.
    angle = full_turn * (F64(ray) + 0.5) / F64(rays)
    ray_end(spread.ground, bend, angle.cos(), angle.sin())
  }))
}

fn ray_end(ground: Ground, bend: Bend, dx: F64, dy: F64) -> (F64, F64) {
  var length = min(F64(bend.slack), crossing(ground.fence, bend.point, dx, dy).1)
  for obstacle in ground.obstacles {
    (enters, leaves) = crossing(obstacle, bend.point, dx, dy)
    if enters <= leaves and leaves >= 0.0 { length = min(length, max(enters, 0.0)) }
  }

  (F64(bend.point.x) + dx * length, F64(bend.point.y) + dy * length)
}

// How far along a ray enters a rectangle and leaves it. If it misses, it leaves before it enters.
fn crossing(rect: Rect, from: Point, dx: F64, dy: F64) -> (F64, F64) {
  (left, right) = (F64(rect.left - from.x) / dx, F64(rect.right - from.x) / dx)
  (top, bottom) = (F64(rect.top - from.y) / dy, F64(rect.bottom - from.y) / dy)
  (max(min(left, right), min(top, bottom)), min(max(left, right), max(top, bottom)))
}
