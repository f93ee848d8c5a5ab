// Whether every bus is ready by morning, and why not.
import ../rules/outcomes { peak_kw }
import ../state/plan
import ../state/roster
import ./words

pub view Verdict() {
  live short = plan.outcomes.filter(outcome => not outcome.is_ready())

  <section
    class="panel verdict"
    class.short={plan.totals.short > 0}
    class.ready={plan.totals.short == 0 and plan.totals.ready > 0}
  >
    <h2 id="verdict" aria-live="polite">{words.headline(plan.totals)}</h2>
    <div class="tally" aria-hidden="true">
      for outcome in plan.outcomes key outcome.bus.name {
        <i class.short={not outcome.is_ready()}></i>
      }
    </div>
    <dl id="figures">
      <div><dt>"Ready"</dt><dd>"{plan.totals.ready} of {plan.outcomes.size}"</dd></div>
      <div><dt>"Missing"</dt><dd>{words.kwh(plan.totals.missing)}</dd></div>
      <div><dt>"Peak draw"</dt><dd>"{peak_kw(plan.night.stations).with_commas()} kW"</dd></div>
    </dl>
    if not @short.is_empty() {
      <ul id="short-buses">
        for outcome in @short key outcome.bus.name {
          <li>
            <button
              class="link"
              aria-label="Change {outcome.bus.name}"
              on.click={roster.open(outcome.bus)}
            >
              <strong>{outcome.bus.name}</strong>
            </button>
            <b>"{words.kwh(outcome.missing)} short"</b>
            <small>{words.reason(outcome)}</small>
          </li>
        }
      </ul>
    }
  </section>
}
