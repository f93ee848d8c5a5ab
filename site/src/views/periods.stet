// The restricted hours, and the dialog in which a period is added or changed.
import editing { Draft }
import icons { Icon }
import widgets/dialog
import ../rules/fleet { clock_text, minute_at, stay_between, time_of_day }
import ../rules/limits { Period, PeriodKilowatts, period_limit_rule, period_times_rule }
import ../state/plan
import ../state/restrictions
import ./words

const evening = Period { from: minute_at(17, 0), to: minute_at(21, 0), kw: 0 }

pub view Periods() {
  <div id="periods" role="group" aria-label="Restricted hours">
    "Restricted hours"
    for i, period in plan.saved.limits.periods key i {
      name = "{clock_text(period.from)} to {clock_text(period.to)}, {words.kw(period.kw)}"
      <span class="period">
        <button class="ghost small" aria-label="Change {name}" on.click={restrictions.open(period)}>
          {name}
        </button>
        <button
          class="ghost icon small"
          aria-label="Remove {name}"
          on.click={restrictions.remove(period)}
        >
          <Icon name={icons.x}/>
        </button>
      </span>
    }
    <button class="small" on.click={restrictions.open_new()}>
      <Icon name={icons.plus}/>"Add a period"
    </button>
  </div>
}

pub view PeriodDialog() {
  entry = restrictions.entry else return

  <dialog.AlertDialog aria-label="A period of restricted hours" on.close={restrictions.close()}>
    <h2>"Restricted hours"</h2>
    <PeriodForm period={entry.seen else evening}/>
  </dialog.AlertDialog>
}

view PeriodForm(period: Period) {
  var start = some(time_of_day(period.from))
  var end = some(time_of_day(period.to))
  var limit = Draft<PeriodKilowatts>.of(period.kw)
  var problem = ""

  // Returns what's wrong, or nothing if the period was saved.
  fn save() -> Text {
    (some(starts), some(ends)) = (@start, @end) else return "Fill in both times."
    kw = @limit.value() else return period_limit_rule
    (from, to) = stay_between(starts, ends) else return period_times_rule
    restrictions.save(Period { from, to, kw }) catch refusal { return refusal.explain() }
    ""
  }

  <form on.submit={@problem = save()} on.input={@problem = ""}>
    <div class="pair">
      <label>"Start" <input type="time" value={edit @start} autofocus/></label>
      <label>"End" <input type="time" value={edit @end}/></label>
    </div>
    <label>"Limit (kW)" <input inputmode="numeric" value={edit @limit}/></label>
    if not @problem.is_empty() { <p class="alert danger" role="alert">{@problem}</p> }
    <footer>
      <button type="button" on.click={restrictions.close()}>"Cancel"</button>
      <button class="primary">"Save"</button>
    </footer>
  </form>
}
