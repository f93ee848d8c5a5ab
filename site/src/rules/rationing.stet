// Divides the site's limit among the buses at all its posts, just as a post divides its rating.
import ./night { Lineup }
import ./sharing { Sharing, share }

// A bus, by its lineup and its position in that lineup's lists.
pub data Place { lineup: Int, index: Int }

// These are the places of all the buses, each just once. `counts` has the buses at each lineup.
pub spec fn are_all_places(places: [Place], counts: [Size]) -> Bool {
  places.all_distinct(place => place) and every place: Place {
    places.has(place)
      == (0 <= place.lineup < counts.size and 0 <= place.index < counts[place.lineup])
  }
}

pub spec fn total_of(kw: [List<Int>]) -> Int { kw.sum(at_post => at_post.sum()) }

// A lineup's `users` are positions in the list of all the buses, which is in the order they leave.
pub fn places_by_departure(lineups: [Lineup]) -> List<Place> {
  claim are_all_places(result, lineups.map(lineup => lineup.buses.size))

  var places = List<Place>()
  for lineup in 0..lineups.size {
    invariant places.all_distinct(place => place)
    invariant every place: Place {
      places.has(place)
        == (0 <= place.lineup < lineup and 0 <= place.index < lineups[place.lineup].buses.size)
    }

    spec earlier = places
    for index in 0..lineups[lineup].buses.size {
      invariant every place: Place {
        places.has(place)
          == (earlier.has(place) or (place.lineup == lineup and 0 <= place.index < index))
      }

      places.push(Place { lineup, index })
    }
  }

  places.sorted_by(place => lineups[place.lineup].users[place.index])
}

// Cuts what the posts would give down to the limit. Also returns whether they then draw all of it.
pub fn ration(
  offered: [List<Int>],
  places: [Place],
  limit: Int,
  sharing: Sharing,
) -> (List<List<Int>>, Bool) {
  proved require are_all_places(places, offered.map(at_post => at_post.size))
  claim result.0.size == offered.size and every p, at_post in result.0 {
    at_post.size == offered[p].size and every k, kw in at_post {
      0 <= kw <= offered[p][k] and (result.1 or kw == offered[p][k])
    }
  }

  claim total_of(result.0) <= limit and result.1 == (total_of(result.0) == limit)

  shares = share(limit, places.map(place => offered[place.lineup][place.index]), sharing)
  var given = offered.map(at_post => List.filled(at_post.size, 0))
  for turn, place in places {
    invariant given.size == offered.size
      and every p, at_post in given { at_post.size == offered[p].size }
    invariant every t, other in places {
      given[other.lineup][other.index] == if t < turn { shares[t] } else { 0 }
    }

    invariant total_of(given) == shares[..turn].sum()

    given[place.lineup][place.index] = shares[turn]
  }

  prove every p, at_post in given {
    every k in 0..at_post.size { places.has(Place { lineup: p, index: k }) }
  }

  (given, shares.sum() == limit)
}
