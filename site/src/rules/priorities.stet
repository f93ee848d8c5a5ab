// What makes one matching better than another. A cost packs five things into one number, each of
// which outweighs all that a fleet could have of those after it.
import ./fleet { Bus, max_buses }

pub const unmet_choice_cost = more_than_a_fleet * no_bay_cost  // A bus lacks its chosen post.
pub const no_bay_cost = more_than_a_fleet_needs * energy_cost  // A bus has no bay.
pub const energy_cost = more_than_a_fleet * short_bus_cost  // A kilowatt-minute is missing.
const short_bus_cost = more_than_a_fleet * nuisance_cost  // A bus leaves short.
pub const nuisance_cost = 1  // A bus has to queue, or to change bays.

const more_than_a_fleet = max_buses + 1
const more_than_a_fleet_needs = 10_000_000  // In kilowatt-minutes.

pub fn cost_of_missing(energy: Int) -> Int {
  if energy == 0 { 0 } else { energy * energy_cost + short_bus_cost }
}

pub fn cost_of_no_post(bus: Bus) -> Int {
  cost_of_missing(bus.need()) + if bus.chosen_post is none { 0 } else { unmet_choice_cost }
}

pub fn cost_of_no_seat(bus: Bus) -> Int { no_bay_cost + cost_of_no_post(bus) }
