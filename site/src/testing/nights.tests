// Short ways to get the page's own answers for a depot.
import ../rules/depot { Depot }
import ../rules/night { Night }
import ../rules/reach { Reach }

pub fn night_of(depot: Depot) -> Night { Night(depot, Reach(depot.yard)) }
