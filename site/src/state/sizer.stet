// Works out the least supply, on another core.
import worker
import ../rules/depot { Depot }
import ../rules/least_supply { least_supply }
import ../rules/limits { Limits, SiteKilowatts }
import ./drag
import ./plan

type Answer { depot: Depot, kw: SiteKilowatts? }

var answer: Answer? = none

// The answer is the same whatever the site limit is, so it stays while only that changes.
live depot = Depot { ..plan.shown, limits: Limits { ..plan.shown.limits, site_kw: none } }

// An answer is never shown for any depot but the one that it was worked out for.
pub live least_kw = if @answer is some(found) and found.depot == @depot { found.kw } else { none }

task find_the_least {
  run while not drag.is_under_way
  restart on @depot

  // The pause lets a run of key presses finish first.
  await sleep(200ms)
  (asked, night) = (@depot, plan.night else return)

  // If no worker can be started, the page waits for the answer rather than go without.
  found = await worker.run(() => Answer { depot: asked, kw: least_supply(night) })
  @answer = found else Answer { depot: asked, kw: least_supply(night) }
}
