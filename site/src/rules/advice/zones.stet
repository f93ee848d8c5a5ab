// Finds the free spots where a new post would reach a socket, and gathers them into zones.
import ../depot { Depot }
import ../fleet { Socket }
import ../geometry { Point, Rect }
import ../moves { grid_step }
import ../pieces { Bay, Post, max_cable_length }
import ../reach { Hookup, hookups_of }
import ../routing { Ground, Spread }

// A large depot gets a coarser grid, which is the first of these to have more zones than this.
const coarse_steps = [4 * grid_step, 2 * grid_step]
const max_zones_to_refine = 500

// How far beyond each end of its bay a bus may drive.
const run_in = 60

// A bay's position in the yard's list, and one of its sockets.
pub type Target = (Int, Socket)

// The spots from which a cable reaches just the same sockets, and which so share one estimate.
// `best` is the least awkward of them.
pub data Zone { targets: List<Target>, spots: List<Point>, best: Point, awkwardness: Int }

// The zones' spots are `step` apart.
pub data Grid { step: Int, zones: List<Zone> }

pub fn finest_grid(depot: Depot, post: Post) -> Grid {
  for step in coarse_steps {
    zones = zones_of(depot, post, step)
    if zones.size > max_zones_to_refine { return Grid { step, zones } }
  }

  Grid { step: grid_step, zones: zones_of(depot, post, grid_step) }
}

fn zones_of(depot: Depot, post: Post, step: Int) -> List<Zone> {
  (yard, ground, bays) = (depot.yard, Ground(depot.yard), depot.yard.bays())
  takers = depot.fleet.buses.filter(bus => bus.chosen_post is none)
  sockets = Set.of(takers.map(bus => bus.socket))
  var zones = Map<List<Target>, Zone>()
  for y in 0..yard.depth by step {
    for x in 0..yard.width by step {
      if yard.objection_to(:post(Post { ..post, x, y })) is not none { continue }
      spot = Point { x, y }
      hookups = hookups_of(Spread(ground, spot, post.charger.cable_length), bays)
        .filter(hookup => sockets.has(hookup.socket))
      if hookups.is_empty() { continue }

      awkwardness = awkwardness_of(spot, hookups, bays)
      targets = hookups.map(hookup => (hookup.bay, hookup.socket))
      edit zone = zones.get_or_insert(targets, Zone { targets, spots: [], best: spot, awkwardness })
      zone.spots.push(spot)
      if awkwardness < zone.awkwardness { (zone.best, zone.awkwardness) = (spot, awkwardness) }
    }
  }

  zones.values()
}

// Among equal spots, one that's out of the drivers' way is best, and then one that needs less
// cable.
fn awkwardness_of(spot: Point, hookups: [Hookup], bays: [Bay]) -> Int {
  mean_length = hookups.sum(hookup => hookup.length) / hookups.size
  is_in_the_way = bays.any(bay => run_in_of(bay).has(spot))
  if is_in_the_way { mean_length + max_cable_length } else { mean_length }
}

// A bay, with the ground at each end that a bus may drive over.
fn run_in_of(bay: Bay) -> Rect {
  area = bay.area()
  if bay.heading is :north | :south {
    Rect { ..area, top: area.top - run_in, bottom: area.bottom + run_in }
  } else {
    Rect { ..area, left: area.left - run_in, right: area.right + run_in }
  }
}

// Sorts the zones into squares of this side, by their best spots, and returns their positions.
// Those with the most merit come first, both in a square and among the squares. `merits` is by
// zone.
pub fn in_squares(zones: [Zone], side: Int, merits: [Int]) -> List<List<Int>> {
  var squares = Map<(Int, Int), List<Int>>()
  for index in List.filled_by(zones.size, i => i).sorted_by(i => -merits[i]) {
    spot = zones[index].best
    squares.get_or_insert((spot.x / side, spot.y / side), []).push(index)
  }

  squares.values()
}

// Joins the zones that share a square, with the smallest squares that leave no more than `count`.
// In each, the least awkward zone takes the spots of the rest.
pub fn Grid.joined_down_to(self, count: Int) -> List<Zone> {
  merits = @zones.map(zone => -zone.awkwardness)
  var side = @step
  loop {
    squares = in_squares(@zones, side, merits)
    if squares.size <= count {
      return squares.map(it => Zone { ..@zones[it[0]], spots: it.flat_map(i => @zones[i].spots) })
    }

    side += @step
  }
}
