// Looks for the best place for another post, on another core, whenever a bus is short.
import worker
import ../rules/advice { Advice, advise }
import ../rules/depot { Depot }
import ../rules/pieces { Charger }
import ../rules/placing { usual_charger }
import ./drag
import ./editor
import ./plan

type Answer { depot: Depot, charger: Charger, advice: Advice }

// What a new post would have.
pub var charger = usual_charger
var answer: Answer? = none

// An answer is never shown for any depot but the one that it was worked out for.
pub live current: Advice? = match @answer {
  some(found) if found.depot == plan.shown and found.charger == @charger => found.advice
  else => none
}

task look_for_a_place {
  run while plan.totals.short > 0 and not drag.is_under_way
  restart on plan.saved, @charger

  // The pause lets a run of key presses finish first.
  await sleep(200ms)
  (depot, wanted) = (plan.saved, @charger)

  // If no worker can be started, the page waits for the answer rather than go without.
  advice = await worker.run(() => advise(depot, wanted)) else advise(depot, wanted)
  @answer = Answer { depot, charger: wanted, advice }
}

pub fn choose(wanted: Charger) { @charger = wanted }

pub fn accept() {
  if @current is some(:add_post(best, _)) { editor.show_new(:post(best.post)) }
}
