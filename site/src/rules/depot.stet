// All that a planner has entered. Everything else on the page is worked out from this.
import json { Json }
import unicode
import ./charging { Policy }
import ./fleet { Bus, max_buses }
import ./limits { Limits }
import ./pieces { Piece, bay_name, post_name }
import ./yard { Yard }

pub type FleetRefusal = name_taken | too_many | changed

pub fn FleetRefusal.explain(self, bus: Bus) -> Text {
  match self {
    :name_taken => "Another bus is called {bus.name}."
    :too_many => "A depot holds up to {max_buses} buses."
    :changed => "This bus was changed in another tab. Save again to keep what's here."
  }
}

// A bus is known by its name.
pub type Fleet { pub readonly buses: List<Bus> } where buses.size <= max_buses
  claim every i, a in @buses {
    every j, b in @buses { i == j or a.name != b.name }
  }

pub Fleet is Json

pub fn Fleet.new() -> Fleet { Fleet { buses: [] } }

pub fn Fleet.find(self, name: Str) -> Bus? { @buses.first_where(bus => bus.name == name) }

pub fn Fleet.add(edit self, bus: Bus) {
  claim if fails { identical(self, old self) } else { @buses == old @buses + [bus] }
  claim fails
    == (old @buses.size == max_buses or any other in old @buses { other.name == bus.name })

  if @buses.any(other => other.name == bus.name) { fail FleetRefusal.name_taken }
  if @buses.size == max_buses { fail FleetRefusal.too_many }
  @buses.push(bus)
}

// Puts a bus in place of the one with this name, or adds it if that one has gone. `seen` is the bus
// that the planner knows to have the name, or none if they know that it has gone.
pub fn Fleet.replace(edit self, name: Str, seen: Bus?, bus: Bus) {
  claim if fails { identical(self, old self) } else { @buses.has(bus) }
  claim every other in old @buses { other.name == name or @buses.has(other) }

  // No bus is overwritten unseen, and none comes back that has been removed unseen.
  claim every other in old @buses { seen == some(other) or @buses.has(other) }
  claim if succeeds and seen is some(known) { old @buses.has(known) }

  // A change to another bus is no reason to refuse.
  claim (fails FleetRefusal.changed) == ((old self).find(name) != seen)

  if @find(name) != seen { fail FleetRefusal.changed }
  index = @buses.find_where(other => other.name == name) else return @add(bus)
  if bus.name != name and @buses.any(other => other.name == bus.name) {
    fail FleetRefusal.name_taken
  }

  @buses[index] = bus
}

pub fn Fleet.remove(edit self, name: Str) {
  claim every bus: Bus {
    @buses.has(bus) == (old @buses.has(bus) and bus.name != name)
  }

  index = @buses.find_where(bus => bus.name == name) else return
  _ = @buses.remove(index)
}

// A name that no bus has, made by counting on from the last bus's number.
pub fn Fleet.spare_name(self) -> Text {
  var number = (@buses.last()?.name.to_int() else 0).clamp(0, 999_999) + 1
  while @find("{number}") is not none { number += 1 }
  "{number}"
}

// Sets each choice of this piece back to "Any".
fn Fleet.release(edit self, piece: Piece) { @buses = @buses.map(bus => released(bus, piece)) }

fn released(bus: Bus, piece: Piece) -> Bus {
  match piece {
    :bay(bay) if bus.chosen_bay == some(bay.number) => Bus { ..bus, chosen_bay: none }
    :post(post) if bus.chosen_post == some(post.number) => Bus { ..bus, chosen_post: none }
    else => bus
  }
}

// The name of a bay or post that's chosen for this bus, but isn't in the yard.
pub fn stray_choice(bus: Bus, yard: Yard) -> Text? {
  if bus.chosen_bay is some(number) and not yard.has_bay(number) { return bay_name(number) }
  if bus.chosen_post is some(number) and not yard.has_post(number) { return post_name(number) }
  none
}

// No choice outlives its piece, so a later piece with the same number can't inherit one.
pub data Depot { yard: Yard, fleet: Fleet, policy: Policy, limits: Limits = Limits {} }
  where fleet.buses.all(bus => stray_choice(bus, yard) is none)

pub Depot is Json

pub fn Depot.remove_piece(edit self, piece: Piece) {
  claim @fleet.buses.size == old @fleet.buses.size
  claim every i, bus in old @fleet.buses {
    loses_bay = piece is :bay(bay) and bus.chosen_bay == some(bay.number)
    loses_post = piece is :post(post) and bus.chosen_post == some(post.number)
    @fleet.buses[i] == Bus {
      ..bus,
      chosen_bay: if loses_bay { none } else { bus.chosen_bay },
      chosen_post: if loses_post { none } else { bus.chosen_post },
    }
  }

  claim every other: Piece {
    @yard.pieces.has(other) == (old @yard.pieces.has(other) and other.id() != piece.id())
  }

  @fleet.release(piece)
  @yard.remove(piece.id())
}

// Puts a list of buses in place of the fleet. Each takes the choices of the bus that had its name.
pub fn Depot.replace_buses(edit self, listed: Fleet) {
  claim @yard == old @yard and @fleet.buses.size == listed.buses.size
  claim every i, bus in listed.buses {
    if (old @fleet).find(bus.name) is some(known) {
      @fleet.buses[i] == Bus { ..bus, chosen_bay: known.chosen_bay, chosen_post: known.chosen_post }
    }
  }

  // A bus that's new to the fleet gets no other bus's choices.
  claim every bus in @fleet.buses {
    (bus.chosen_bay is none and bus.chosen_post is none) or any known in old @fleet.buses {
      known.name == bus.name or unicode.trim(known.name) == bus.name
    }
  }

  @fleet = Fleet { buses: listed.buses.map(bus => with_choices_from(@fleet, bus)) }
}

// A depot's file may have spaces round a name, which a list doesn't keep.
fn with_choices_from(fleet: Fleet, bus: Bus) -> Bus {
  known = fleet.find(bus.name) else fleet.buses.first_where(it => unicode.trim(it.name) == bus.name)
  Bus { ..bus, chosen_bay: known?.chosen_bay, chosen_post: known?.chosen_post }
}

// The order in which buses get cables and power. It doesn't depend on the order they were listed
// in.
pub fn Depot.buses_by_departure(self) -> List<Bus> {
  claim is_permutation(result, @fleet.buses)
  claim every i in 1..result.size { result[i - 1].leaves <= result[i].leaves }

  @fleet.buses.sorted_by(bus => (bus.leaves, bus.name[..]))
}
