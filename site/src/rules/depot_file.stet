// Reads a depot's file, or says why it's refused.
import json { Json }
import ./depot { Depot, Fleet, stray_choice }
import ./limits { period_count_rule, period_limit_rule, period_times_rule, site_limit_rule }
import ./yard { Yard }

pub type Flaw =
  | stray_choice(piece: Text, bus: Text)
  | no_such_bay
  | no_such_post
  | bad_site_limit
  | bad_period_limit
  | bad_period_times
  | too_many_periods
  | not_a_depot

pub fn Flaw.explain(self) -> Text {
  match self {
    :stray_choice(piece, bus) => "{piece} is chosen for bus {bus}, but isn't in its yard."
    :no_such_bay => "It chooses a bay that isn't in its yard."
    :no_such_post => "It chooses a post that isn't in its yard."
    :bad_site_limit => site_limit_rule
    :bad_period_limit => period_limit_rule
    :bad_period_times => period_times_rule
    :too_many_periods => period_count_rule
    :not_a_depot => "It isn't a depot from this page."
  }
}

pub fn read_depot(text: Str) -> Depot {
  json.decode<Depot>(text) catch e { fail flaw_in(text, e.path) }
}

// A depot's yard and fleet, which needn't agree.
data Parts { yard: Yard, fleet: Fleet }
Parts is Json

// `path` is where the reading stopped. It can't show which choice is stray, since that takes both
// the yard and the fleet.
fn flaw_in(text: Str, path: Str) -> Flaw {
  if json.try_decode<Parts>(text) is some(parts) {
    for bus in parts.fleet.buses {
      if stray_choice(bus, parts.yard) is some(piece) { return :stray_choice(piece, bus.name) }
    }
  }

  sign = signs.first_where(((start, end, _)) => path.starts_with(start) and path.ends_with(end))
  sign?.2 else :not_a_depot
}

// How a path starts and ends, and what's wrong there. The first that fits counts.
const signs: List<(Text, Text, Flaw)> = [
  ("", ".chosen_bay", :no_such_bay),
  ("", ".chosen_post", :no_such_post),
  ("limits.site_kw", "", :bad_site_limit),
  ("limits.periods[", ".kw", :bad_period_limit),
  ("limits.periods[", "", :bad_period_times),
  ("limits", "", :too_many_periods),
]
