// Runs all the posts through the night in step, so that together they keep within the site's
// limits.
import ./charging { Charging, Policy, Spell }
import ./fleet { night_end }
import ./limits { Limits }
import ./night { Station }
import ./sharing { Sharing, share }

// A bus, by its station and its position in that station's lists.
data Place { station: Int, index: Int }

// Returns the same stations, with the runs that they have under these limits.
pub fn charge_site(stations: [Station], policy: Policy, limits: Limits) -> List<Station> {
  places = places_by_departure(stations)
  var posts = stations.map(station => Charging(station.post.charger, station.buses, policy))
  var now = 0
  while now < night_end {
    offers = posts.map(post => post.offer())
    var given = offers.map(offer => offer.kw)
    is_site_at_limit =
      limits.at(now) is some(limit) and ration(edit given, places, limit, policy.sharing)

    var to = limits.next_change(now)
    for p, post in posts { to = min(to, post.next_change(given[p])) }
    for p, edit post in posts {
      post.advance(Spell {
        from: now,
        to,
        cables: offers[p].cables,
        kw: given[p],
        is_site_at_limit,
      })
    }

    now = to
  }

  List.filled_by(stations.size, p => Station { ..stations[p], run: posts[p].run })
}

// A station's `users` are positions in the list of all the buses, which is in the order they leave.
fn places_by_departure(stations: [Station]) -> List<Place> {
  var places = List<Place>()
  for station in 0..stations.size {
    for index in 0..stations[station].buses.size { places.push(Place { station, index }) }
  }

  places.sorted_by(place => stations[place.station].users[place.index])
}

// Cuts what the posts would give down to the limit. Returns whether they then draw all of it.
fn ration(edit kw: List<List<Int>>, places: [Place], limit: Int, sharing: Sharing) -> Bool {
  shares = share(limit, places.map(place => kw[place.station][place.index]), sharing)
  for turn, place in places { kw[place.station][place.index] = shares[turn] }
  shares.sum() == limit
}
