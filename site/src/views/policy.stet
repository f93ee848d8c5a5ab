// The fields for how the night is run.
import ../rules/charging { handover_minutes }
import ../rules/limits { site_limit_rule }
import ../rules/sharing { Sharing }
import ../state/plan
import ./fields { refuse }
import ./figure_input { Figure, FigureInput, SiteLimit }

pub view PolicyFields() {
  <div class="policy" role="group" aria-label="How the night is run">
    <label>
      "Share power"
      <select
        value={plan.saved.policy.sharing}
        on.change={plan.change(depot => depot.policy.sharing = value)}
      >
        for sharing in Sharing.all { <option value={sharing.name}>{sharing.label}</option> }
      </select>
    </label>
    <label>
      "Site limit"
      <FigureInput
        label="Site limit"
        figure={:site_limit(SiteLimit { kw: plan.saved.limits.site_kw })}
        on.enter={enter_site_limit(value)}
      />
    </label>
    <label data-tip="A cable goes to a waiting bus {handover_minutes} minutes after its own is full.">
      <input
        type="checkbox"
        role="switch"
        checked={plan.saved.policy.has_crew}
        on.change={plan.change(depot => depot.policy.has_crew = checked)}
      />
      "A night crew moves cables"
    </label>
  </div>
}

fn enter_site_limit(entry: Figure?) {
  some(:site_limit(limit)) = entry else return refuse(site_limit_rule)
  plan.set_site_limit(limit.kw)
}
