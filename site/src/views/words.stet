// How figures and findings are put into words.
import ../rules/fleet { clock_text, to_kwh }
import ../rules/night { Night }
import ../rules/outcomes { Outcome, Totals, lacks, outcomes_of, totals_of }
import ../rules/pieces { bay_name, post_name }
import ../rules/reach { Reach }

pub const power_rule = "Power must be a whole number from 1 to 1,000 kW."
pub const need_rule = "The need must be a whole number from 1 to 1,000 kWh."

pub fn metres(decimetres: Int) -> Text {
  if decimetres % 10 == 0 { "{decimetres / 10} m" } else { "{decimetres / 10}.{decimetres % 10} m" }
}

pub fn kwh(energy: Int) -> Text { "{to_kwh(energy).with_commas()} kWh" }

pub fn kw(power: Int) -> Text { "{power.with_commas()} kW" }

pub fn duration(minutes: Int) -> Text {
  if minutes < 60 { "{minutes} min" } else { "{minutes / 60} h {(minutes % 60).zero_pad(2)} min" }
}

pub fn buses(count: Int) -> Text { count.with_noun("bus", "buses") }

pub fn headline(totals: Totals) -> Text {
  claim (result == "Every bus is ready") == (totals.short == 0 and totals.ready != 0)

  match (totals.ready, totals.short) {
    (0, 0) => "No buses yet"
    (_, 0) => "Every bus is ready"
    (_, 1) => "1 bus leaves short"
    (_, short) => "{short} buses leave short"
  }
}

// The page says that every bus is ready just when there are some, and the runs leave none short.
pub proof fn the_headline_is_true(night: Night, reach: Reach) {
  claim if outcomes_of(night, reach) returns outcomes
      and totals_of(outcomes) returns totals
      and headline(totals) returns words {
    (words == "Every bus is ready")
      == (night.buses.size > 0 and every index in 0..night.buses.size { lacks(night, index, 0) })
  }
}

pub fn result(outcome: Outcome) -> Text {
  match outcome.full_at() {
    some(minute) => "Full at {clock_text(minute)}"
    none => "{kwh(outcome.missing)} short"
  }
}

// Why a bus leaves short, or nothing if it doesn't.
pub fn reason(outcome: Outcome) -> Text {
  anyway = reason_apart_from_limits(outcome)
  if outcome.site_cost == 0 { return anyway }
  "{anyway} The site's supply costs it {kwh(outcome.site_cost)}.".trim()
}

fn reason_apart_from_limits(outcome: Outcome) -> Text {
  bus = outcome.bus
  socket = "its {bus.socket.label.lower_ascii()} socket"
  post = outcome.post?.name() else ""
  bay = bus.chosen_bay.map(it => "its chosen {bay_name(it)}") else "any bay that takes it"
  cable = bus.chosen_post.map(it => "cable from its chosen {post_name(it)}") else "cable"
  match outcome.cause else return "" {
    :no_bay => "No free bay takes it."
    :bay_too_short => "It's too long for {bay}."
    :bay_shared(by) => "It can't have {bay}, which is also chosen for bus {by}."
    :out_of_reach => "No {cable} reaches {socket} in {bay}."
    :bays_taken => "Other buses have the bays where a {cable} reaches {socket}."
    :posts_busy if bus.chosen_post is not none => "No {cable} is free while it's here."
    :posts_busy => "The posts that reach it have no cable or power to spare."
    :stay_too_brief => "It takes only {bus.intake_kw} kW, and isn't here long enough for that."
    :late_cable(minute) => "It waits until {clock_text(minute)} for a cable at {post}."
    :weak_post => "{post} can't give it enough power by {clock_text(bus.leaves)}."
    :site_supply => ""
  }
}

expect metres(120) == "12 m" and metres(5) == "0.5 m"
