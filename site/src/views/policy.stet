// The choices about how the night is run.
import editing { Draft }
import ../rules/charging { handover_minutes }
import ../rules/limits { SiteKilowatts, site_limit_rule }
import ../rules/sharing { Sharing }
import ../state/plan
import ./fields { refuse }

pub view PolicyFields() {
  <div class="policy" role="group" aria-label="How the night is run">
    <label>
      "Share power"
      <select
        value={plan.saved.policy.sharing}
        on.change={plan.change(depot => depot.policy.sharing = value)}
      >
        for sharing in Sharing.all { <option value={sharing.name}>{sharing.label}</option> }
      </select>
    </label>
    <SiteLimitField limit={plan.saved.limits.site_kw}/>
    <label data-tip="A cable goes to a waiting bus {handover_minutes} minutes after its own is full.">
      <input
        type="checkbox"
        role="switch"
        checked={plan.saved.policy.has_crew}
        on.change={plan.change(depot => depot.policy.has_crew = checked)}
      />
      "A night crew moves cables"
    </label>
  </div>
}

// It's tied to a draft, for the reason that fields.stet gives.
view SiteLimitField(limit: SiteKilowatts?) {
  var draft = Draft<SiteKilowatts?>.of(limit)

  task follow_limit {
    restart on limit

    @draft.set(limit)
  }

  fn enter() {
    entry = @draft.value()
    is_refused = entry is none and not @draft.text().is_blank()
    @draft.set(limit)
    if is_refused { refuse(site_limit_rule) } else { plan.set_site_limit(entry) }
  }

  <label>
    "Site limit"
    <span class="input">
      <input
        aria-label="Site limit"
        inputmode="numeric"
        placeholder="None"
        value={edit @draft}
        on.change={enter()}
      />
      "kW"
    </span>
  </label>
}
