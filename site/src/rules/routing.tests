import ../testing/builders { bay, lane, yard_of }
import ../testing/random_depots { random_yard }
import ./cable { is_allowed, length_of }
import ./fleet { Socket }
import ./pieces { Piece }

fn route_from(x: Int, y: Int, length: Int, socket: Socket, pieces: [Piece]) -> List<(Int, Int)>? {
  yard = yard_of(pieces)
  spread = Spread(Ground(yard), Point { x, y }, length)
  route = try spread.route_to(yard.bays()[0].plug_point(socket))
  route.map(point => (Int(point.x), Int(point.y)))
}

test "a cable goes straight to the near side, and round the nose to the far side" {
  expect route_from(90, 130, 88, :front_left, [bay(1, 100, 100)]) == some([(90, 130), (103, 130)])
  expect route_from(90, 130, 88, :front_right, [bay(1, 100, 100)])
    == some([(90, 130), (103, 103), (132, 103), (132, 130)])
  expect route_from(90, 130, 87, :front_right, [bay(1, 100, 100)]) is none
}

test "a cable can't slip between two lanes that meet, or between a lane and the fence" {
  road = [bay(1, 100, 100), lane(1, 0, 60, 115, 20), lane(2, 115, 60, 285, 20)]
  expect route_from(115, 50, 200, :nose, road) is none
  expect route_from(115, 50, 200, :nose, road[..2]) is not none
  expect route_from(5, 50, 200, :nose, [bay(1, 0, 100), lane(1, 0, 60, 400, 20)]) is none
}

// Relaxes every pair of corners in the whole yard until nothing changes.
fn plain_shortest(ground: Ground, from: Point, to: Point) -> Int {
  corners = ground.obstacles.flat_map(obstacle => obstacle.grown(2).corners())
  points = [from, to] + corners.filter(corner => ground.fence.has(corner))
  var lengths = List.filled_by(points.size, i => if i == 0 { 2 } else { 9999 })
  loop {
    before = copy lengths
    for i, a in points {
      if lengths[i] > 200 { continue }
      for j, b in points {
        if ground.is_clear(a, b) { lengths[j] = min(lengths[j], lengths[i] + distance(a, b)) }
      }
    }

    if lengths == before { return lengths[1] }
  }
}

test "every route is allowed, and is the shortest there is" {
  seed = each(0..40)
  yard = random_yard(seed, bays: 4, posts: 2)
  for charger_post in yard.posts() {
    limit = charger_post.charger.cable_length
    spread = Spread(Ground(yard), charger_post.point(), limit)
    for target in yard.bays() {
      for socket in Socket.all {
        shortest = plain_shortest(Ground(yard), charger_post.point(), target.plug_point(socket))
        match spread.route_to(target.plug_point(socket)) {
          some(route) => {
            expect is_allowed(yard, charger_post, target, socket, route)
            expect length_of(route) == shortest
          }
          none => expect shortest > limit
        }
      }
    }
  }
}
