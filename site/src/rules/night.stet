// A night at the depot: where each bus parks, how its cable lies, and what each charger gives. The
// claims on Night are the brief's rules.
import ./cable { Route, is_allowed, reaches }
import ./charging { Policy, Run, charge, is_sound }
import ./depot { Depot }
import ./duties { is_diligent, neglects_no_bus }
import ./fleet { Bus }
import ./groups { Groups }
import ./limits { Limits }
import ./matching { Search }
import ./pieces { Bay, Post }
import ./reach { Reach }
import ./seating { Seating }
import ./site { charge_site, keep_to }
import ./yard { Yard }

// `post` is a position in the yard's list of posts.
pub data Connection { post: Int, route: Route }
pub data Berth { bay: Bay, connection: Connection? }

// A post with the buses that are matched to it. `users` are their positions in the night's list.
pub data Lineup { post: Post, users: List<Int>, buses: List<Bus> }

// A lineup that has been charged. The run's lists follow the order of its buses.
pub data Station { post: Post, users: List<Int>, buses: List<Bus>, run: Run }

pub fn Station.lineup(self) -> Lineup { Lineup { post: @post, users: @users, buses: @buses } }

// A search proposed a bay or a route that this bus can't use. Only a bug could cause that.
pub data BadBerth { bus: Text }

// The bay is in the yard and takes the bus, and its cable, if it has one, reaches its socket.
// Neither is any but the one that the planner chose.
spec fn suits(berth: Berth, bus: Bus, yard: Yard, posts: [Post]) -> Bool {
  yard.pieces.has(:bay(berth.bay))
    and berth.bay.fits(bus.body)
    and (bus.chosen_bay is none or bus.chosen_bay == some(berth.bay.number))
    and if berth.connection is some(cable) {
      0 <= cable.post < posts.size
        and reaches(yard, posts[cable.post], berth.bay, bus.socket, cable.route)
        and (bus.chosen_post is none or bus.chosen_post == some(posts[cable.post].number))
    }
}

// If the bus fits the bay that's chosen for it, it's there, or else another that chose that bay is.
spec fn has_first_call(bus: Bus, berths: [Berth?], buses: [Bus], yard: Yard) -> Bool {
  every piece in yard.pieces {
    if piece is :bay(bay) and bus.chosen_bay == some(bay.number) and bay.fits(bus.body) {
      any i, berth in berths {
        i < buses.size and berth?.bay == some(bay) and buses[i].chosen_bay == bus.chosen_bay
      }
    }
  }
}

spec fn are_lawful(berths: [Berth?], buses: [Bus], yard: Yard, posts: [Post]) -> Bool {
  berths.size <= buses.size and every i in 0..berths.size {
    if berths[i] is some(berth) {
      suits(berth, buses[i], yard, posts) and every j in 0..i { berths[j]?.bay != some(berth.bay) }
    }
  }
}

// A station charges all the buses that are connected to its post, each just once, and no others.
spec fn serves(station: Station, post: Int, berths: [Berth?], buses: [Bus]) -> Bool {
  station.buses.size == station.users.size
    and (every i, berth in berths {
      berth?.connection?.post != some(post) or station.users.has(i)
    })
    and every k in 0..station.users.size {
      user = station.users[k]
      0 <= user < berths.size
        and user < buses.size
        and berths[user]?.connection?.post == some(post)
        and station.buses[k] == buses[user]
        and every earlier in 0..k { station.users[earlier] < user }
    }
}

// The post keeps within its limits, and does all that it can within them.
pub spec fn is_well_run(station: Station, policy: Policy) -> Bool {
  is_sound(station.run, station.post.charger, station.buses)
    and is_diligent(station.run, station.post.charger, station.buses, policy)
    and neglects_no_bus(station.run, station.post.charger, station.buses)
}

spec fn are_supplied(
  stations: [Station],
  posts: [Post],
  berths: [Berth?],
  buses: [Bus],
  policy: Policy,
) -> Bool {
  stations.size == posts.size and every p, station in stations {
    station.post == posts[p] and serves(station, p, berths, buses) and is_well_run(station, policy)
  }
}

pub type Night {
  pub readonly yard: Yard,
  pub readonly policy: Policy,
  pub readonly limits: Limits,
  pub readonly posts: List<Post>,
  pub readonly buses: List<Bus>,
  pub readonly berths: List<Berth?>,      // By bus.
  pub readonly stations: List<Station>,   // By post.
  pub readonly unlimited: List<Station>,  // The stations as they would be with no limits.
  pub readonly is_best: Bool,             // Whether no matching could then leave less missing.
}
  claim @posts == @yard.posts()
  claim every i in 1..@buses.size { @buses[i - 1].leaves <= @buses[i].leaves }
  claim @berths.size == @buses.size and are_lawful(@berths, @buses, @yard, @posts)
  claim every bus in @buses { has_first_call(bus, @berths, @buses, @yard) }
  claim are_supplied(@stations, @posts, @berths, @buses, @policy) and keep_to(@stations, @limits)
  claim are_supplied(@unlimited, @posts, @berths, @buses, @policy)
    and keep_to(@unlimited, Limits {})
  claim not @limits.is_empty() or @stations == @unlimited

// The matching ignores the limits.
pub fn Night.new(depot: Depot, reach: Reach) -> Night {
  claim if succeeds { result.yard == depot.yard and result.policy == depot.policy }
  claim if succeeds { result.limits == depot.limits }
  claim if succeeds { is_permutation(result.buses, depot.fleet.buses) }

  (buses, posts) = (depot.buses_by_departure(), depot.yard.posts())
  (proposed, is_best) = propose(depot, reach)
  berths = checked(proposed, buses, depot.yard, posts)
  var unlimited = List<Station>()
  for p, post in posts {
    invariant unlimited.size == p and every q, station in unlimited {
      station.post == posts[q]
        and serves(station, q, berths, buses)
        and is_well_run(station, depot.policy)
        and every spell in station.run.spells { not spell.is_site_at_limit }
    }

    users = users_of(p, berths)
    plugged = users.map(user => buses[user])
    run = charge(post.charger, plugged, depot.policy)
    unlimited.push(Station { post, users, buses: plugged, run })
  }

  (policy, limits) = (depot.policy, depot.limits)
  stations = if limits.is_empty() {
    unlimited
  } else {
    charge_site(unlimited.map(station => station.lineup()), policy, limits)
  }

  Night { yard: depot.yard, policy, limits, posts, buses, berths, stations, unlimited, is_best }
}

pub fn Night.without_limits(self) -> Night {
  Night { ..self, limits: Limits {}, stations: @unlimited }
}

// Returns the search too, since it remembers much that helps in looking for a new post's place.
pub fn search_seats(depot: Depot, reach: Reach) -> (Search, Seating) {
  buses = depot.buses_by_departure()
  var search = Search {
    groups: Groups(buses, depot.policy),
    possible_seats: reach.possible_seats_for(buses),
  }

  chargers = depot.yard.posts().map(post => post.charger)
  seating = search.solve(Seating(edit search.groups, reach.bays.size, chargers))
  (search, seating)
}

// Also returns whether the search is sure that these berths are the best.
fn propose(depot: Depot, reach: Reach) -> (List<Berth?>, Bool) {
  (search, seating) = search_seats(depot, reach)
  berths: List<Berth?> = List.filled_by(seating.seats.size, bus => {
    seat = try seating.seats[bus]
    connection = seat.post.map(post => {
      route = reach.route(post, seat.bay, search.groups.buses[bus].socket)
      Connection { post, route: route else panic("a seat only has a post that reaches it") }
    })

    Berth { bay: reach.bays[seat.bay], connection }
  })

  (berths, search.is_best)
}

// The search and the routes aren't proved, so each berth is checked here.
fn checked(proposed: [Berth?], buses: [Bus], yard: Yard, posts: [Post]) -> List<Berth?> {
  claim if succeeds {
    result.size == buses.size and are_lawful(result, buses, yard, posts)
  }

  claim if succeeds {
    every bus in buses { has_first_call(bus, result, buses, yard) }
  }

  claim if succeeds {
    every i, berth in result { berth == proposed[i] }
  }

  var berths = List<Berth?>()
  for i, bus in buses {
    if proposed[i] is some(berth) {
      is_taken = berths.any(other => other?.bay == some(berth.bay))
      if is_taken or not is_suitable(berth, bus, yard, posts) { fail BadBerth { bus: bus.name } }
    }

    berths.push(proposed[i])
  }

  for bus in buses {
    if is_passed_over(bus, berths, buses, yard) { fail BadBerth { bus: bus.name } }
  }

  berths
}

fn is_passed_over(bus: Bus, berths: [Berth?], buses: [Bus], yard: Yard) -> Bool {
  require berths.size == buses.size
  claim result or has_first_call(bus, berths, buses, yard)

  yard.pieces.any(piece => {
    :bay(bay) = piece else return false
    if not bay.is_kept_for(bus) { return false }
    holder = berths.find_where(berth => berth?.bay == some(bay)) else return true
    buses[holder].chosen_bay != bus.chosen_bay
  })
}

fn is_suitable(berth: Berth, bus: Bus, yard: Yard, posts: [Post]) -> Bool {
  claim if result { suits(berth, bus, yard, posts) }

  if not yard.pieces.has(:bay(berth.bay)) or not berth.bay.fits(bus.body) { return false }
  if not bus.may_have_bay(berth.bay.number) { return false }
  cable = berth.connection else return true
  post = posts.get(cable.post) else return false
  bus.may_have_post(post.number) and is_allowed(yard, post, berth.bay, bus.socket, cable.route)
}

fn users_of(post: Int, berths: [Berth?]) -> List<Int> {
  claim every i, berth in berths { berth?.connection?.post != some(post) or result.has(i) }
  claim every k, user in result {
    0 <= user < berths.size
      and berths[user]?.connection?.post == some(post)
      and every earlier in 0..k { result[earlier] < user }
  }

  var users = List<Int>()
  for i, berth in berths {
    if berth?.connection?.post == some(post) { users.push(i) }
  }

  users
}
