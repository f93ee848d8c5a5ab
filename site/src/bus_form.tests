// Adding a bus or changing one, in its form.
import test_tabs { css, role }
import ./rules/fleet { Bus, minute_at }
import ./testing/builders { bus, depot_of, yard_of }
import ./testing/tabs { open_depot, saved_depot, small_depot }

with test_tabs

test "a bus is added with all that was entered" {
  tab = open_depot(small_depot())
  tab.click("Add a bus")
  entries = [
    ("Name", " Night owl "),
    ("Body", "18 m articulated"),
    ("Arrives", "00:30"),
    ("Leaves", "12:00"),
    ("Needs (kWh)", "410"),
    ("Takes up to (kW)", "90"),
  ]
  for (label, entry) in entries { tab.type(label, entry) }
  tab.click("Rear left")
  tab.click("Save")
  expect saved_depot(tab).fleet.buses[2] == Bus {
    name: "Night owl",
    body: :articulated,
    socket: :rear_left,
    arrives: minute_at(0, 30),
    leaves: 1440,
    need_kwh: 410,
    intake_kw: 90,
  }

  expect tab.is_visible("Buses (3)") and not tab.is_visible("Save")
}

test "a mistake in the form is explained, and nothing is saved until it's mended" {
  (label, entry, problem) = each(
    ("Name", "Late", "Another bus is called Late."),
    ("Name", "  ", "Give the bus a name of up to 24 characters."),
    ("Needs (kWh)", "", "Fill in every field."),
    (
      "Leaves",
      "21:00",
      "A bus has to leave after it arrives, in a night that runs from noon to noon.",
    ),
  )

  tab = open_depot(small_depot())
  tab.click("Change Early")
  before = tab.value(label)
  tab.type(label, entry)
  tab.click("Save")
  expect tab.is_visible(problem) and saved_depot(tab) == small_depot()
  tab.type(label, before)
  tab.type("Needs (kWh)", "100")
  tab.click("Save")
  expect tab.is_visible("Every bus is ready") and tab.is_visible("Buses (2)")
}

test "a form that's left half filled is forgotten" {
  tab = open_depot(small_depot())
  tab.click("Buses (2)")
  tab.click("Edit Early")
  tab.type("Needs (kWh)", "0")
  tab.click("Save")
  tab.press("escape")
  tab.click("Edit Late")
  expect tab.value("Needs (kWh)") == "200" and tab.value("Leaves") == "06:00"
  expect saved_depot(tab) == small_depot()
}

test "a click beside the form doesn't throw away what's been typed" {
  tab = open_depot(small_depot())
  tab.click("Add a bus")
  tab.type("Name", "Owl")
  tab.point_at(css("dialog"), -20.0, 20.0)
  tab.pointer_down()
  tab.pointer_up()
  expect tab.is_visible("Save") and tab.value("Name") == "Owl"
}

test "a depot of 60 buses takes no more, and the form stays open" {
  full = depot_of(yard_of([]), List.filled_by(60, i => bus("{i + 1}", 22, 6, 100)))
  tab = open_depot(full)
  tab.click("Add a bus")
  tab.click("Save")
  expect tab.texts(role(:alert)) == ["A depot holds up to 60 buses."]
  expect tab.is_visible("Save") and saved_depot(tab) == full
}
