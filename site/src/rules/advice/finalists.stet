// Picks the few spots that are worth putting through a whole night.
import ../depot { Depot }
import ../geometry { Point }
import ../outcomes { Outcome }
import ../pieces { Post }
import ../reach { Reach }
import ./estimates { Estimate }
import ./forecast { forecast_for }
import ./sampling { estimates_for }
import ./zones { Grid }

const count_with_no_limits = 6
const count_under_limits = 8

// The estimates are those that the ground is shaded by.
pub data Finalists { spots: List<Point>, estimates: List<Estimate> }

// `outcomes` are tonight's. `post` is the new one, and its place doesn't matter.
pub fn finalists_in(
  grid: Grid,
  depot: Depot,
  reach: Reach,
  outcomes: [Outcome],
  post: Post,
) -> Finalists {
  usual = finalists_with_no_limits(grid, depot, reach, outcomes, post)
  if depot.limits.is_empty() { return usual }

  // The usual ones are kept, since the forecast may overlook what they'd make up.
  estimates = forecast_for(grid, depot, reach, post)
  Finalists { spots: shortlist(usual.spots, estimates, count_under_limits), estimates }
}

pub fn finalists_with_no_limits(
  grid: Grid,
  depot: Depot,
  reach: Reach,
  outcomes: [Outcome],
  post: Post,
) -> Finalists {
  estimates = estimates_for(grid.zones, depot, reach, outcomes, post.charger)
  Finalists { spots: shortlist([], estimates, count_with_no_limits), estimates }
}

// Adds the best spots of the most hopeful zones to those that are kept, up to `count` in all.
fn shortlist(kept: [Point], estimates: [Estimate], count: Int) -> List<Point> {
  hopeful = estimates
    .filter(it => it.saving > 0 and it.basis is not :similar_zone and not kept.has(it.zone.best))
    .sorted_by(it => (-it.saving, it.zone.awkwardness))
  spots = kept + hopeful.map(it => it.zone.best)
  spots[..min(count, spots.size)]
}
