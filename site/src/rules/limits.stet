// The most that the whole site may draw from the grid, at each minute of the night.
import json { Json }
import ./fleet { Minute, night_end }

pub const max_periods = 3

pub type SiteKilowatts = Int where 1 <= it <= 26_000
pub type PeriodKilowatts = Int where 0 <= it <= 26_000

// Restricted hours, which include their first minute but not their end.
pub data Period { from: Minute, to: Minute, kw: PeriodKilowatts } where from < to

pub data Limits { site_kw: SiteKilowatts? = none, periods: List<Period> = [] }
  where periods.size <= max_periods

pub Limits is Json

pub const site_limit_rule =
  "Site limit must be a whole number from 1 to 26,000 kW, or blank for none."

pub const period_limit_rule = "A period's limit must be a whole number from 0 to 26,000 kW."

pub const period_times_rule =
  "A period has to end after it starts, in a night that runs from noon to noon."

pub const period_count_rule = "A depot has up to {max_periods} periods of restricted hours."

pub type PeriodRefusal = too_many | changed

pub fn PeriodRefusal.explain(self) -> Text {
  match self {
    :too_many => period_count_rule
    :changed => "This period was changed or removed in another tab. Save again to add what's here."
  }
}

pub fn Limits.add(edit self, period: Period) {
  claim fails == (old @periods.size == max_periods)
  claim if fails { identical(self, old self) } else { @periods == old @periods + [period] }

  if @periods.size == max_periods { fail PeriodRefusal.too_many }
  @periods.push(period)
}

// A period has no name, so it's known by what the planner saw of it.
pub fn Limits.replace(edit self, seen: Period, period: Period) {
  claim succeeds == old @periods.has(seen)
  claim if fails { identical(self, old self) } else { @periods.has(period) }
  claim every other in old @periods { other == seen or @periods.has(other) }

  index = @periods.find(seen) else fail PeriodRefusal.changed
  @periods[index] = period
}

pub fn Limits.remove(edit self, period: Period) {
  claim every other in old @periods { other == period or @periods.has(other) }

  index = @periods.find(period) else return
  _ = @periods.remove(index)
}

pub fn Limits.is_empty(self) -> Bool { @site_kw is none and @periods.is_empty() }

// The limit in force, which is the lowest that applies.
pub fn Limits.at(self, minute: Int) -> Int? {
  claim if @site_kw is some(kw) { result is some(limit) and limit <= kw }
  claim every period in @periods {
    if period.from <= minute < period.to { result is some(limit) and limit <= period.kw }
  }

  claim if result is some(limit) {
    @site_kw == some(limit)
      or any period in @periods { period.from <= minute < period.to and period.kw == limit }
  }

  var lowest: Int? = @site_kw
  for period in @periods {
    if period.from <= minute < period.to { lowest = min(period.kw, lowest else period.kw) }
  }

  lowest
}

// The next minute at which a period starts or ends.
pub fn Limits.next_change(self, now: Int) -> Int {
  require now < night_end
  claim now < result <= night_end
  claim every minute in now..result { @at(minute) == @at(now) }

  var next = night_end
  for period in @periods {
    if period.from > now { next = min(next, period.from) }
    if period.to > now { next = min(next, period.to) }
  }

  next
}
