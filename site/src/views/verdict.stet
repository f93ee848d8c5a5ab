// Whether every bus is ready by morning, and why not.
import ../rules/fleet { Bus, clock_text }
import ../state/plan
import ../state/roster
import ../state/sizer
import ./words

const closest_shown = 5

pub view Verdict() {
  <section
    class="panel verdict"
    class.short={plan.totals.short > 0}
    class.ready={plan.totals.short == 0 and plan.totals.ready > 0}
  >
    <h2 id="verdict" aria-live="polite">{words.headline(plan.totals)}</h2>
    <div class="tally" aria-hidden="true">
      for outcome in plan.outcomes key outcome.bus.name {
        <i class.short={not outcome.is_ready()}></i>
      }
    </div>
    <dl id="figures">
      <div><dt>"Ready"</dt><dd>"{plan.totals.ready} of {plan.outcomes.size}"</dd></div>
      <div><dt>"Missing"</dt><dd>{words.kwh(plan.totals.missing)}</dd></div>
      <div><dt>"Peak draw"</dt><dd>{words.kw(plan.peak_kw)}</dd></div>
    </dl>
    if not plan.outcomes.is_empty() { <LeastSupply/> }
    if plan.outcomes.is_empty() {
      <FirstSteps/>
    } else if plan.totals.short > 0 {
      <ShortBuses/>
    } else {
      <ClosestCalls/>
    }
  </section>
}

// Stands in for the verdict while there's no night to show.
pub view Refusal() {
  <p class="alert danger" role="alert">
    "The plan that was worked out for this depot broke a rule, so it isn't shown. That's a fault in "
    "this page. Undo your last change, or move a piece."
  </p>
}

// Its row is kept while there's no answer, so that the list below doesn't jump.
view LeastSupply() {
  <div id="least-supply">
    if sizer.least_kw is some(kw) {
      <span>"Least supply"</span>
      <b>{words.kw(kw)}</b>
      <button
        class="small"
        data-tip="Sets the Site limit to this. With 1 kW less, a bus would lose energy."
        on.click={plan.set_site_limit(kw)}
      >
        "Use it"
      </button>
    }
  </div>
}

view FirstSteps() {
  <ol>
    <li>"Add a bay, and duplicate it to make a row."</li>
    <li>"Add a post, and drag it until it reaches the sockets."</li>
    <li>"Add your buses under the plan, or open a CSV list of them."</li>
  </ol>
}

view ShortBuses() {
  if plan.may_do_better {
    <small class="muted">"Not every matching was tried. One may do better."</small>
  }
  <ul id="short-buses">
    for outcome in plan.outcomes.filter(it => not it.is_ready()) key outcome.bus.name {
      <Finding bus={outcome.bus} figure={words.result(outcome)} detail={words.reason(outcome)}/>
    }
  </ul>
}

view ClosestCalls() {
  ranked = plan.outcomes.sorted_by(outcome => outcome.spare_minutes() else 0)

  <h3>"Closest calls"</h3>
  <ul id="closest">
    for outcome in ranked[..min(closest_shown, ranked.size)] key outcome.bus.name {
      spare = outcome.spare_minutes() else continue
      detail = "{words.result(outcome)}, and leaves at {clock_text(outcome.bus.leaves)}."
      <Finding bus={outcome.bus} figure="{words.duration(spare)} to spare" detail={detail}/>
    }
  </ul>
}

view Finding(bus: Bus, figure: Str, detail: Str) {
  <li>
    <button class="link" aria-label="Change {bus.name}" on.click={roster.open(bus)}>
      <strong>{bus.name}</strong>
    </button>
    <b>{figure}</b>
    <small>{detail}</small>
  </li>
}
