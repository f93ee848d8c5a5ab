// The buses, and what each one needs from the night.
import json { Json }
import time { TimeOfDay }
import ./pieces { BayNumber, PostNumber }

pub const max_buses = 60

// The night runs from noon to noon, and a time is the number of minutes since it began.
pub const night_end = 24 * 60
pub type Minute = Int where 0 <= it <= night_end

pub type Kilowatts = Int where 1 <= it <= 1000, "must be from 1 to 1,000 kW"
pub type KilowattHours = Int where 1 <= it <= 1000, "must be from 1 to 1,000 kWh"
pub type Name = Text where not it.is_blank() and it.char_count() <= 24, "must be 1 to 24 characters"

pub table Body | label: Str         | length: Int {
  rigid        | "12 m rigid"       | 120
  articulated  | "18 m articulated" | 180
}

// Left and right are the driver's.
pub table Socket | label: Str {
  nose           | "Nose"
  front_left     | "Front left"
  front_right    | "Front right"
  rear_left      | "Rear left"
  rear_right     | "Rear right"
  tail           | "Tail"
}

pub Body is Json
pub Socket is Json

pub data Bus {
  name: Name,
  body: Body,
  socket: Socket,
  arrives: Minute,
  leaves: Minute,
  need_kwh: KilowattHours,
  intake_kw: Kilowatts,  // The most power that it can take.
  // What the planner chose for it. None is "Any", which leaves it to the matching.
  chosen_bay: BayNumber? = none,
  chosen_post: PostNumber? = none,
} where arrives < leaves

pub Bus is Json

// Whether the planner's choice, if there is one, lets it have this bay.
pub fn Bus.may_have_bay(self, number: BayNumber) -> Bool { (@chosen_bay else number) == number }

pub fn Bus.may_have_post(self, number: PostNumber) -> Bool { (@chosen_post else number) == number }

// Energy is counted in kilowatt-minutes, so that whole kilowatts and minutes add up exactly.
pub fn Bus.need(self) -> Int {
  claim result % 60 == 0 and to_kwh(result) == @need_kwh

  @need_kwh * 60
}

// This is rounded up, so that a bus that's short is never shown as 0 kWh short.
pub fn to_kwh(energy: Int) -> Int {
  claim energy <= 60 * result < energy + 60

  energy.ceil_div(60)
}

// The minute of the night at which a clock shows this time. Noon is the night's start.
pub fn minute_at(hour: Int, minute: Int) -> Minute { (hour * 60 + minute + 720) % night_end }

// This is none unless the bus leaves after it arrives, within one night. To leave at noon is to
// stay until the night's end.
pub fn stay_between(arrives: TimeOfDay, leaves: TimeOfDay) -> (Minute, Minute)? {
  claim if result is some((from, to)) { from < to }

  (from, to) = (minute_at(arrives.hour, arrives.minute), minute_at(leaves.hour, leaves.minute))
  if to == 0 { (from, night_end) } else if from < to { (from, to) } else { none }
}

pub const stay_rule = "A bus has to leave after it arrives, in a night that runs from noon to noon."

pub fn time_of_day(minute: Minute) -> TimeOfDay {
  TimeOfDay { hour: (minute / 60 + 12) % 24, minute: minute % 60, second: 0, ms: 0 }
}

pub fn clock_text(minute: Int) -> Text {
  "{((minute / 60 + 12) % 24).zero_pad(2)}:{(minute % 60).zero_pad(2)}"
}

expect minute_at(12, 0) == 0 and minute_at(0, 0) == 720 and minute_at(11, 59) == 1439
expect clock_text(minute_at(5, 7)) == "05:07" and clock_text(night_end) == "12:00"
expect to_kwh(0) == 0 and to_kwh(1) == 1 and to_kwh(60) == 1
expect stay_between(time_of_day(600), time_of_day(night_end)) == some((600, night_end))
expect stay_between(time_of_day(600), time_of_day(600)) is none
