// Finds the shortest way for a cable. Pulled tight, one only bends at the corners of what's in its
// way, so this is Dijkstra's search over those corners.
import ./cable { Route, obstacle_of }
import ./geometry { Point, Rect, distance, misses, squared_distance }
import ./pieces { plug_length }
import ./yard { Yard }

// A cable bends this far outside a corner.
const clearance = 2

// What a cable has to stay inside, and what it has to go round.
pub data Ground { fence: Rect, obstacles: List<Rect> }

pub fn Ground.new(yard: Yard) -> Ground {
  Ground { fence: yard.fence(), obstacles: yard.pieces.filter_map(obstacle_of) }
}

pub fn Ground.is_clear(self, from: Point, to: Point) -> Bool {
  @obstacles.all(obstacle => misses(from, to, obstacle))
}

// A place where the cable can bend, with the length that's left there, and the bend before it.
pub data Bend { point: Point, slack: Int, previous: Int? }

// Everywhere that a cable can get to from one point, which is its first bend.
pub type Spread { pub readonly ground: Ground, pub readonly bends: List<Bend> }

pub fn Spread.new(whole: Ground, origin: Point, cable_length: Int) -> Spread {
  range = origin.square(cable_length)
  ground = Ground { ..whole, obstacles: whole.obstacles.filter(rect => rect.overlaps(range)) }
  var waiting = ground.obstacles
    .flat_map(obstacle => obstacle.grown(clearance).corners())
    .filter(corner => range.has(corner) and ground.fence.has(corner))
    .map(point => Bend { point, slack: -1, previous: none })

  var bends = [Bend { point: origin, slack: cable_length - plug_length, previous: none }].list()
  loop {
    for edit corner in waiting { approach(edit corner, ground, bends, bends.size - 1) }
    nearest = find_most_slack(waiting) else break
    bends.push(waiting.swap_remove(nearest))
  }

  Spread { ground, bends }
}

// Comes to `target` from this bend, if that leaves more slack than any way so far.
fn approach(edit target: Bend, ground: Ground, bends: [Bend], index: Int) {
  from = bends[index]
  if squared_distance(from.point, target.point) > from.slack * from.slack { return }
  slack = from.slack - distance(from.point, target.point)
  if slack > target.slack and ground.is_clear(from.point, target.point) {
    (target.slack, target.previous) = (slack, index)
  }
}

fn find_most_slack(bends: [Bend]) -> Int? {
  most = try bends.max_by(bend => bend.slack)
  if most.slack < 0 { none } else { bends.find(most) }
}

pub fn Spread.route_to(self, target: Point) -> Route? {
  var end = Bend { point: target, slack: -1, previous: none }
  for index in 0..@bends.size { approach(edit end, @ground, @bends, index) }
  if end.slack < 0 { return none }

  var route: Route = [target]
  while end.previous is some(index) {
    end = @bends[index]
    route.push(end.point)
  }

  route.reversed()
}
