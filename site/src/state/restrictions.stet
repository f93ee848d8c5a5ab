// The period of restricted hours that's being added or changed.
import widgets/toasts
import ../rules/limits { Period, max_periods, period_count_rule }
import ./plan

// `seen` is the period as it was when its form was opened. It's none if Save will add one.
pub data PeriodEntry { seen: Period? }

pub var entry: PeriodEntry? = none

pub fn open(period: Period) { @entry = PeriodEntry { seen: period } }

pub fn open_new() {
  if plan.saved.limits.periods.size == max_periods {
    return toasts.show(period_count_rule, kind: :warning)
  }

  @entry = PeriodEntry { seen: none }
}

pub fn close() { @entry = none }

pub fn save(period: Period) {
  open_entry = @entry else return
  plan.change(depot => match open_entry.seen {
    some(seen) => depot.limits.replace(seen, period)
    none => depot.limits.add(period)
  }) catch refusal {
    // The form shows this refusal as a warning, so the next Save may add its period.
    if refusal is :changed { @entry = PeriodEntry { seen: none } }
    fail refusal
  }

  @entry = none
}

pub fn remove(period: Period) { plan.change(depot => depot.limits.remove(period)) }
