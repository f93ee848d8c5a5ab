// The choices about how the night is run.
import ../rules/charging { handover_minutes }
import ../rules/sharing { Sharing }
import ../state/plan

pub view PolicyFields() {
  <div class="policy" role="group" aria-label="How the night is run">
    <label>
      "Share power"
      <select
        value={plan.saved.policy.sharing}
        on.change={plan.change(depot => depot.policy.sharing = value)}
      >
        for sharing in Sharing.all { <option value={sharing.name}>{sharing.label}</option> }
      </select>
    </label>
    <label data-tip="A cable goes to a waiting bus {handover_minutes} minutes after its own is full.">
      <input
        type="checkbox"
        role="switch"
        checked={plan.saved.policy.has_crew}
        on.change={plan.change(depot => depot.policy.has_crew = checked)}
      />
      "A night crew moves cables"
    </label>
  </div>
}
