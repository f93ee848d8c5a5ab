// The bus that's being added or changed.
import ../rules/fleet { Bus, minute_at }
import ./plan

// The form starts from `bus`. `old_name` is none for a new one. `seen` is the bus that had that
// name when the form was opened, or when it last warned of another tab's change.
pub data BusEntry { bus: Bus, old_name: Text?, seen: Bus? = none }

pub var entry: BusEntry? = none

// The bus that Save would overwrite.
pub live stored = if @entry?.old_name is some(name) { plan.saved.fleet.find(name) } else { none }

const first_bus = Bus {
  name: "1",
  body: :rigid,
  socket: :front_right,
  arrives: minute_at(21, 0),
  leaves: minute_at(6, 0),
  need_kwh: 250,
  intake_kw: 100,
}

pub fn open(bus: Bus) { @entry = BusEntry { bus, old_name: bus.name, seen: bus } }

// A new bus starts out like the last one, since a fleet has many of a kind, but with nothing
// chosen.
pub fn open_new() {
  fleet = plan.saved.fleet
  like = fleet.buses.last() else first_bus
  bus = Bus { ..like, name: fleet.spare_name(), chosen_bay: none, chosen_post: none }
  @entry = BusEntry { bus, old_name: none }
}

pub fn close() { @entry = none }

pub fn save(bus: Bus) {
  open_entry = @entry else return
  plan.change(depot => match open_entry.old_name {
    some(name) => depot.fleet.replace(name, open_entry.seen, bus)
    none => depot.fleet.add(bus)
  }) catch refusal {
    // The form shows this refusal as a warning, so the next Save may overwrite what's there now.
    if refusal is :changed { @entry = BusEntry { ..open_entry, seen: @stored } }
    fail refusal
  }

  @entry = none
}

pub fn remove(name: Str) { plan.change(depot => depot.fleet.remove(name)) }
