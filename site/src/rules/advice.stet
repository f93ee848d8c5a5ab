// Works out where one more post would help most. The files in advice/ take these steps:
//
// 1. zones.stet gathers the free spots into zones.
// 2. sampling.stet has estimator.stet guess what a post would make up in each zone, or where that's
//    too slow, in a sample of them. Under limits, forecast.stet guesses again.
// 3. finalists.stet picks the most hopeful spots.
// 4. This file puts each of those through a whole night, so the suggestion's figures are exact.
// 5. shading.stet turns the guesses into strips of ground.
import ./advice/finalists { finalists_in }
import ./advice/shading { Survey, survey_of }
import ./advice/zones { finest_grid }
import ./cable { length_of }
import ./depot { Depot }
import ./night { Night }
import ./outcomes { Outcome, Totals, outcomes_of, totals_of }
import ./pieces { Charger, Post }
import ./placing { new_post, numbered }
import ./reach { Reach }

// The night as it would be with this post. `saving` is the missing energy that it makes up.
pub data Suggestion { post: Post, saving: Int, totals: Totals, outcomes: List<Outcome> }

pub type Advice =
  | no_post_helps
  | too_many_posts
  | refused  // A night that was tried broke a rule, so no figure can be trusted.
  | add_post(Suggestion, Survey)

// The harm to avoid is a post that's bought for energy that it wouldn't give.
spec fn is_worth_its_saving(best: Suggestion) -> Bool {
  given = best.outcomes.sum(it => {
    if it.supply?.post == some(best.post) { it.bus.need() - it.missing } else { 0 }
  })

  0 < best.saving <= given
}

pub fn advise(depot: Depot, charger: Charger) -> Advice {
  claim if result is :add_post(best, _) { is_worth_its_saving(best) }

  find_advice(depot, charger) catch _ { :refused }
}

fn find_advice(depot: Depot, charger: Charger) -> Advice {
  claim if succeeds and result is :add_post(best, _) { is_worth_its_saving(best) }

  :post(post) = (numbered(new_post(charger), depot.yard) catch _ { return :too_many_posts })
    else panic("numbering a post gives a post")
  reach = Reach(depot.yard)
  grid = finest_grid(depot, post)
  outcomes = outcomes_of(Night(depot, reach), reach)
  missing_now = totals_of(outcomes).missing
  finalists = finalists_in(grid, depot, reach, outcomes, post)
  tried = finalists.spots.map(
    spot => night_with(depot, Post { ..post, x: spot.x, y: spot.y }, missing_now)
  )
  best =
    tried.min_by(it => (-it.saving, it.totals.short, it.cable_used())) else return :no_post_helps
  if best.saving <= 0 { return :no_post_helps }
  :add_post(best, survey_of(finalists.estimates, grid.step, best.post.point(), best.saving))
}

fn night_with(take depot: Depot, post: Post, missing_now: Int) -> Suggestion {
  claim if succeeds and result.saving > 0 { is_worth_its_saving(result) }

  var changed = depot
  changed.yard.put(:post(post)) catch _ { panic("only free spots are tried") }
  reach = Reach(changed.yard)
  outcomes = outcomes_of(Night(changed, reach), reach)
  totals = totals_of(outcomes)

  // A large depot's matching may do better by luck, which mustn't be put down to the post.
  given = served_by(post, outcomes).sum(outcome => outcome.bus.need() - outcome.missing)
  Suggestion { post, saving: min(missing_now - totals.missing, given), totals, outcomes }
}

fn served_by(post: Post, outcomes: [Outcome]) -> List<Outcome> {
  outcomes.filter(outcome => outcome.supply?.post == some(post))
}

// The buses that would be plugged into the new post.
pub fn Suggestion.served(self) -> List<Outcome> { served_by(@post, @outcomes) }

fn Suggestion.cable_used(self) -> Int {
  @served().sum(outcome => length_of(outcome.supply?.route else []))
}
