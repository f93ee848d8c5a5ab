// Short ways to get the page's own answers for a depot.
import ../rules/depot { Depot }
import ../rules/exhaustive { try_every_way }
import ../rules/fleet { max_buses }
import ../rules/groups { Groups }
import ../rules/night { Night, search_seats }
import ../rules/outcomes { Outcome, Totals, outcomes_of, totals_of }
import ../rules/reach { Reach }
import ../rules/seating { Seating }
import ../rules/yard { Yard }

pub fn night_of(depot: Depot) -> Night { Night(depot, Reach(depot.yard)) }

pub fn night_and_outcomes(depot: Depot) -> (Night, List<Outcome>) {
  reach = Reach(depot.yard)
  night = Night(depot, reach)
  (night, outcomes_of(night, reach))
}

pub fn outcomes_in(depot: Depot) -> List<Outcome> { night_and_outcomes(depot).1 }

pub fn totals_in(depot: Depot) -> Totals { totals_of(outcomes_in(depot)) }

// The matching that the search finds.
pub fn seating_in(depot: Depot) -> Seating { search_seats(depot, Reach(depot.yard)).1 }

// What's missing once the search has gone on to try every way, whatever the size of the fleet.
pub fn least_missing_in(depot: Depot, step_limit: Int = Int.max_value()) -> Int {
  var (search, found) = search_seats(depot, Reach(depot.yard))
  empty = empty_seating(edit search.groups, depot.yard)
  (best, _) = try_every_way(
    edit search.groups,
    search.possible_seats,
    empty,
    found,
    fleet_limit: max_buses,
    step_limit: step_limit,
  )
  best.missing()
}

pub fn empty_seating(edit groups: Groups, yard: Yard) -> Seating {
  Seating(edit groups, yard.bays().size, yard.posts().map(it => it.charger))
}
