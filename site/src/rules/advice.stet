// Works out where one more post would help most. Every free spot on the grid gets a quick estimate,
// and the most hopeful are then put through a whole night, so the suggestion's figures are exact.
import ./advice/estimates { Estimate }
import ./advice/forecast { forecast_for }
import ./advice/sampling { estimates_for }
import ./advice/shading { Survey, survey_of }
import ./advice/zones { finest_grid }
import ./cable { length_of }
import ./depot { Depot }
import ./geometry { Point }
import ./night { Night }
import ./outcomes { Outcome, Totals, outcomes_of, totals_of }
import ./pieces { Charger, Post }
import ./placing { new_post, numbered }
import ./reach { Reach }

const finalists = 6
const finalists_under_limits = 8

// The night as it would be with this post. `saving` is the missing energy that it makes up.
pub data Suggestion { post: Post, saving: Int, totals: Totals, outcomes: List<Outcome> }

pub type Advice =
  | no_post_helps
  | too_many_posts
  | refused  // A night that was tried broke a rule, so no figure can be trusted.
  | add_post(Suggestion, Survey)

// The harm to avoid is a post that's bought for energy that it wouldn't give.
spec fn is_worth_its_saving(best: Suggestion) -> Bool {
  given = best.outcomes.sum(it => {
    if it.supply?.post == some(best.post) { it.bus.need() - it.missing } else { 0 }
  })

  0 < best.saving <= given
}

pub fn advise(depot: Depot, charger: Charger) -> Advice {
  claim if result is :add_post(best, _) { is_worth_its_saving(best) }

  find_advice(depot, charger) catch _ { :refused }
}

fn find_advice(depot: Depot, charger: Charger) -> Advice {
  claim if succeeds and result is :add_post(best, _) { is_worth_its_saving(best) }

  :post(post) = (numbered(new_post(charger), depot.yard) catch _ { return :too_many_posts })
    else panic("numbering a post gives a post")
  reach = Reach(depot.yard)
  grid = finest_grid(depot, post)
  outcomes = outcomes_of(Night(depot, reach), reach)
  now = totals_of(outcomes)
  var estimates = estimates_for(grid.zones, depot, reach, outcomes, charger)
  var spots = shortlist([], estimates, finalists)
  if not depot.limits.is_empty() {
    // The finalists so far are kept, since the forecast may overlook what they'd make up.
    estimates = forecast_for(grid, depot, reach, post)
    spots = shortlist(spots, estimates, finalists_under_limits)
  }

  tried = spots.map(spot => night_with(depot, Post { ..post, x: spot.x, y: spot.y }, now.missing))
  best =
    tried.min_by(it => (-it.saving, it.totals.short, it.cable_used())) else return :no_post_helps
  if best.saving <= 0 { return :no_post_helps }
  :add_post(best, survey_of(estimates, grid.step, best.post.point(), best.saving))
}

// Adds the best spots of the most hopeful zones to those that are kept, up to `count` in all.
fn shortlist(kept: [Point], estimates: [Estimate], count: Int) -> List<Point> {
  hopeful = estimates
    .filter(it => it.saving > 0 and it.basis is not :similar_zone and not kept.has(it.zone.best))
    .sorted_by(it => (-it.saving, it.zone.awkwardness))
  spots = kept + hopeful.map(it => it.zone.best)
  spots[..min(count, spots.size)]
}

fn night_with(take depot: Depot, post: Post, missing_now: Int) -> Suggestion {
  claim if succeeds and result.saving > 0 { is_worth_its_saving(result) }

  var changed = depot
  changed.yard.put(:post(post)) catch _ { panic("only free spots are tried") }
  reach = Reach(changed.yard)
  outcomes = outcomes_of(Night(changed, reach), reach)
  totals = totals_of(outcomes)

  // A large depot's matching may do better by luck, which mustn't be put down to the post.
  given = outcomes
    .filter(outcome => outcome.supply?.post == some(post))
    .sum(outcome => outcome.bus.need() - outcome.missing)
  Suggestion { post, saving: min(missing_now - totals.missing, given), totals, outcomes }
}

// The buses that would be plugged into the new post.
pub fn Suggestion.served(self) -> List<Outcome> {
  @outcomes.filter(outcome => outcome.supply?.post == some(@post))
}

fn Suggestion.cable_used(self) -> Int {
  @served().sum(outcome => length_of(outcome.supply?.route else []))
}
