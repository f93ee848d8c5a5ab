// Which sockets each post's cables reach, and so which seats a bus could take.
import ./cable { Route, length_of }
import ./fleet { Bus, Socket }
import ./pieces { Bay, Post }
import ./routing { Ground, Spread }
import ./seating { Seat }
import ./yard { Yard }

// A way to plug in at one socket of one bay. `bay` is a position in the yard's list.
pub data Hookup { bay: Int, socket: Socket, route: Route, length: Int }

pub fn hookups_of(spread: Spread, bays: [Bay]) -> List<Hookup> {
  start = spread.bends[0]
  range = start.point.square(start.slack)
  var hookups = List<Hookup>()
  for index, bay in bays {
    if not bay.area().overlaps(range) { continue }
    for socket in Socket.all {
      route = spread.route_to(bay.plug_point(socket)) else continue
      hookups.push(Hookup { bay: index, socket, length: length_of(route), route })
    }
  }

  hookups
}

pub type Reach {
  pub readonly bays: List<Bay>,
  posts: List<Post>,
  pub readonly by_post: List<List<Hookup>>,
}

pub fn Reach.new(yard: Yard) -> Reach {
  (ground, bays, posts) = (Ground(yard), yard.bays(), yard.posts())
  by_post = posts.map(post => {
    hookups_of(Spread(ground, post.point(), post.charger.cable_length), bays)
  })

  Reach { bays, posts, by_post }
}

// The same, with one more post that has these hookups.
pub fn Reach.with_post(self, post: Post, take hookups: List<Hookup>) -> Reach {
  Reach { bays: @bays, posts: @posts + [post], by_post: @by_post + [hookups] }
}

pub fn Reach.route(self, post: Int, bay: Int, socket: Socket) -> Route? {
  @by_post[post].first_where(hookup => hookup.bay == bay and hookup.socket == socket)?.route
}

// The seats that suit a bus and what's chosen for it. The shortest cable comes first, and the seats
// that have no cable come last.
pub fn Reach.seats_for(self, bus: Bus) -> List<Seat> {
  var plugged = List<(Int, Seat)>()
  for post, hookups in @by_post {
    if not bus.may_have_post(@posts[post].number) { continue }
    for hookup in hookups {
      if hookup.socket == bus.socket and @bays[hookup.bay].fits(bus.body) {
        plugged.push((hookup.length, Seat { bay: hookup.bay, post }))
      }
    }
  }

  var seats = plugged.sorted_by(((length, _)) => length).map(((_, seat)) => seat)
  for index, bay in @bays {
    if bay.fits(bus.body) { seats.push(Seat { bay: index, post: none }) }
  }

  seats.filter(seat => bus.may_have_bay(@bays[seat.bay].number))
}

// The seats for each of these buses, less the bays that are kept for others.
pub fn Reach.possible_seats_for(self, buses: [Bus]) -> List<List<Seat>> {
  is_kept = @bays.map(bay => buses.any(bus => bay.is_kept_for(bus)))
  var possible_seats = List<List<Seat>>()
  for bus in buses {
    possible_seats.push(
      match buses[..possible_seats.size].find_where(it => have_the_same_seats(it, bus)) {
        some(twin) => possible_seats[twin]
        none => @seats_for(bus).filter(seat => bus.chosen_bay is not none or not is_kept[seat.bay])
      }
    )
  }

  possible_seats
}

fn have_the_same_seats(a: Bus, b: Bus) -> Bool {
  a.body == b.body
    and a.socket == b.socket
    and a.chosen_bay == b.chosen_bay
    and a.chosen_post == b.chosen_post
}
