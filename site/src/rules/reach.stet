// Which sockets each post's cables reach, and so which seats a bus could take.
import ./cable { Route, length_of }
import ./fleet { Bus, Socket }
import ./pieces { Bay }
import ./routing { Ground, Spread }
import ./seating { Seat }
import ./yard { Yard }

// A way to plug in at one socket of one bay. `bay` is a position in the yard's list.
pub data Hookup { bay: Int, socket: Socket, route: Route, length: Int }

pub fn hookups_of(spread: Spread, bays: [Bay]) -> List<Hookup> {
  start = spread.bends[0]
  range = start.point.square(start.slack)
  var hookups = List<Hookup>()
  for index, bay in bays {
    if not bay.area().overlaps(range) { continue }
    for socket in Socket.all {
      route = spread.route_to(bay.plug_point(socket)) else continue
      hookups.push(Hookup { bay: index, socket, length: length_of(route), route })
    }
  }

  hookups
}

pub type Reach { pub readonly bays: List<Bay>, pub readonly by_post: List<List<Hookup>> }

pub fn Reach.new(yard: Yard) -> Reach {
  (ground, bays) = (Ground(yard), yard.bays())
  by_post = yard.posts().map(post => {
    hookups_of(Spread(ground, post.point(), post.charger.cable_length), bays)
  })

  Reach { bays, by_post }
}

// The same, with one more post that has these hookups.
pub fn Reach.with_post(self, take hookups: List<Hookup>) -> Reach {
  Reach { bays: @bays, by_post: @by_post + [hookups] }
}

pub fn Reach.route(self, post: Int, bay: Int, socket: Socket) -> Route? {
  @by_post[post].first_where(hookup => hookup.bay == bay and hookup.socket == socket)?.route
}

// The shortest cable comes first, and the seats that have no cable come last.
pub fn Reach.seats_for(self, bus: Bus) -> List<Seat> {
  var plugged = List<(Int, Seat)>()
  for post, hookups in @by_post {
    for hookup in hookups {
      if hookup.socket == bus.socket and @bays[hookup.bay].fits(bus.body) {
        plugged.push((hookup.length, Seat { bay: hookup.bay, post }))
      }
    }
  }

  var seats = plugged.sorted_by(((length, _)) => length).map(((_, seat)) => seat)
  for index, bay in @bays {
    if bay.fits(bus.body) { seats.push(Seat { bay: index, post: none }) }
  }

  seats
}

// The seats for each of these buses. Those with the same body and socket have the same ones.
pub fn Reach.choices_for(self, buses: [Bus]) -> List<List<Seat>> {
  var choices = List<List<Seat>>()
  for bus in buses {
    twin = buses[..choices.size].find_where(it => it.body == bus.body and it.socket == bus.socket)
    choices.push(if twin is some(index) { choices[index] } else { @seats_for(bus) })
  }

  choices
}
