// Guesses quickly what one more post would make up under the site's limits. The matching ignores
// the limits, so a post only helps if the matching happens to use it. So the buses are matched
// afresh, roughly and with no thought of the limits, and only then charged under them.
import ../depot { Depot }
import ../groups { Groups }
import ../matching { Search }
import ../night { Lineup }
import ../pieces { Post }
import ../reach { Hookup, Reach, hookups_of }
import ../routing { Ground, Spread }
import ../seating { Seating }
import ../site { charge_site }
import ./estimates { Estimate, effort_for_each }
import ./zones { Grid }

// Each zone has the whole fleet matched and charged. This bounds zones times buses.
const max_buses_to_forecast = 6000

// Estimates what each zone's best spot would save under the site's limits.
pub fn forecast_for(grid: Grid, depot: Depot, reach: Reach, post: Post) -> List<Estimate> {
  zones = grid.joined_down_to(max_buses_to_forecast / max(1, depot.fleet.buses.size))
  ground = Ground(depot.yard)
  var forecast = Forecast(depot, reach, post, effort_for_each(zones))
  zones.map(zone => {
    hookups = hookups_of(Spread(ground, zone.best, post.charger.cable_length), reach.bays)
    Estimate { zone, saving: forecast.saving_with(hookups), basis: :forecast }
  })
}

// The energy that the buses get from all the posts, and from the new one alone.
data Given { in_all: Int, by_new_post: Int }

type Forecast {
  depot: Depot,
  reach: Reach,
  posts: List<Post>,  // The new one is last.
  search: Search,
  empty: Seating,
  effort: Int,  // About how many seats each matching may try.
  // Many spots lead to the same post for each bus, so each such night is charged just once.
  nights: Map<List<Int?>, Given> = Map(),
  given_now: Int = 0,
}

fn Forecast.new(depot: Depot, reach: Reach, post: Post, effort: Int) -> Forecast {
  (buses, posts) = (depot.buses_by_departure(), depot.yard.posts() + [post])
  var search = Search { groups: Groups(buses, depot.policy), possible_seats: [] }
  empty = Seating(edit search.groups, reach.bays.size, posts.map(it => it.charger))
  var forecast = Forecast { depot, reach, posts, search, empty, effort }

  // Tonight is matched just as roughly, so that the roughness isn't put down to the new post.
  forecast.given_now = forecast.given_with([]).in_all
  forecast
}

// The missing energy that the new post would make up, at a spot where it has these hookups.
fn Forecast.saving_with(edit self, hookups: [Hookup]) -> Int {
  given = @given_with(hookups)
  min(given.in_all - @given_now, given.by_new_post)
}

fn Forecast.given_with(edit self, hookups: [Hookup]) -> Given {
  reach = @reach.with_post(@posts[@posts.size - 1], hookups)
  @search.possible_seats = reach.possible_seats_for(@search.groups.buses)
  post_by_bus = @search.sketch(@empty, @effort).seats.map(seat => seat?.post)
  if @nights.get(post_by_bus) is some(given) { return given }
  by_post = charge_site(@lineups(post_by_bus), @depot.policy, @depot.limits).map(station => {
    station.buses.sum(bus => bus.need()) - station.run.missing.sum()
  })

  given = Given { in_all: by_post.sum(), by_new_post: by_post[by_post.size - 1] }
  @nights[post_by_bus] = given
  given
}

fn Forecast.lineups(self, post_by_bus: [Int?]) -> List<Lineup> {
  var lineups = @posts.map(post => Lineup { post, users: [], buses: [] })
  for user, bus in @search.groups.buses {
    edit lineup = lineups[post_by_bus[user] else continue]
    lineup.users.push(user)
    lineup.buses.push(bus)
  }

  lineups
}
