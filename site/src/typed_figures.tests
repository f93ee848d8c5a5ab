// Typing a figure: what the page says to one that it can't take, and when one is taken.
import json
import test_tabs { BrowserTab, css, open_blank_tab, open_tab, role, wait }
import ./rules/limits { Limits }
import ./testing/builders { period, post }
import ./testing/tabs {
  enter, figures, open_depot, open_on_a_phone, open_sample, pick_up, saved_depot, small_depot,
  visit_with,
}

with test_tabs

const power_rule = "Power must be a whole number from 1 to 1,000 kW."

// Returns all that the page says to the entry, in its own toasts or in Stet's notice.
fn answer_to(tab: BrowserTab, label: Str, entry: Str) -> List<Text> {
  enter(tab, label, entry)
  said = tab.texts(css(".toast, #notices")).filter(text => not text.is_empty())
  if tab.count(css(".toast")) > 0 { tab.click(css(".toast button")) }
  said.map(text => text.replace(" ×", ""))
}

test "a refused power or cable length says what would do, and changes nothing" {
  set_time_limit(2m)
  tab = open_tab("/")
  tab.focus("Post A")
  for entry in ["1200", "0", "62.5", "abc"] {
    expect answer_to(tab, "Power", entry) == [power_rule] and tab.value("Power") == "150"
  }

  expect answer_to(tab, "Cable length", "7.25")
    == ["Cable length must be from 2 m to 20 m, in steps of 0.1 m."]
  expect tab.value("Cable length") == "11.0" and tab.is_disabled("Undo")

  expect answer_to(tab, "Power", "1000") == [] and answer_to(tab, "Cable length", "7.2") == []
  charger = saved_depot(tab).yard.posts()[0].charger
  expect charger.rated_kw == 1000 and charger.cable_length == 72
}

const not_numbers = ["", " ", "abc", "7 m", "1.2.3", "99999999999999999999"]

// For the yard and each kind of piece: every length field, with its range in the small depot.
const lengths = [
  ("", "Width", "20 m to 150 m"),
  ("", "Depth", "20 m to 150 m"),
  ("", "New post: Cable length", "2 m to 20 m"),
  ("Post A", "Cable length", "2 m to 20 m"),
  ("Post A", "From left", "0 m to 40 m"),
  ("Post A", "From top", "0 m to 30 m"),
  ("Bay 2", "From left", "0 m to 40 m"),
  ("Bay 2", "From top", "0 m to 30 m"),
  ("Lane 1", "Width", "2 m to 150 m"),
  ("Lane 1", "Depth", "2 m to 150 m"),
  ("Lane 1", "From left", "0 m to 40 m"),
  ("Lane 1", "From top", "0 m to 30 m"),
]

test "every length field answers each kind of refused entry with its own range" {
  set_time_limit(3m)
  (piece, label, range) = each(lengths)
  tab = open_depot(small_depot())
  if piece != "" { tab.focus(piece) }
  (before, rule) = (tab.value(label), "{label.replace("New post: ", "")} must be from {range}")
  for entry in not_numbers[..] + ["7.25", "200.25"] {
    expect answer_to(tab, label, entry) == ["{rule}, in steps of 0.1 m."]
    expect tab.value(label) == before
  }

  for entry in ["-0.1", "150.1"] {
    expect answer_to(tab, label, entry) == ["{rule}."] and tab.value(label) == before
  }

  expect saved_depot(tab) == small_depot()
}

// The last entry comes twice, since the same mistake has to be answered again.
const not_from_1_to_1000 = not_numbers[..] + ["0", "-5", "1001", "62.5", "62.5"]

test "both power fields answer each kind of refused entry with the rule, and take its ends" {
  label = each("Power", "New post: Power")
  tab = open_depot(small_depot())
  tab.focus("Post A")
  before = tab.value(label)
  for entry in not_from_1_to_1000 {
    expect answer_to(tab, label, entry) == [power_rule] and tab.value(label) == before
  }

  expect saved_depot(tab) == small_depot()
  for entry in ["1", "1000"] {
    expect answer_to(tab, label, entry) == [] and tab.value(label) == entry
  }
}

test "a bus's form answers each kind of refused figure with its rule" {
  (label, rule) = each(
    ("Needs (kWh)", "The need must be a whole number from 1 to 1,000 kWh."),
    ("Takes up to (kW)", power_rule),
  )

  tab = open_depot(small_depot())
  tab.click("Change Early")
  for entry in not_from_1_to_1000 {
    tab.type(label, entry)
    tab.click("Save")
    expect tab.texts(role(:alert)) == [if entry.is_blank() { "Fill in every field." } else { rule }]
    expect tab.value(label) == entry and saved_depot(tab) == small_depot()
  }
}

test "a figure is read as the planner's language writes it" {
  (language, power, length) =
    each(("en", "1,000", " 7.2 "), ("de", "+1000", "7,2"), ("ar", "١٠٠٠", "٧٫٢"))
  tab = open_blank_tab()
  tab.set_language(language)
  visit_with(tab, json.encode(small_depot()))
  tab.click("Change Early")
  tab.type("Needs (kWh)", power)
  tab.click("Save")
  tab.focus("Post A")
  expect answer_to(tab, "Power", power) == [] and answer_to(tab, "Cable length", length) == []
  depot = saved_depot(tab)
  expect depot.fleet.buses[0].need_kwh == 1000
  expect depot.yard.posts()[0].charger.rated_kw == 1000
  expect depot.yard.posts()[0].charger.cable_length == 72
}

test "a field follows its figure through a nudge and Undo" {
  tab = open_depot(small_depot())
  tab.press_in("Post A", "up")
  expect tab.value("From top") == "7.5" and answer_to(tab, "Power", "76") == []
  for _ in 0..2 { tab.click("Undo") }
  expect tab.value("From top") == "8.0" and tab.value("Power") == "50"
}

test "a half-typed figure stays while another tab changes something else" {
  label = each("Power", "Cable length", "Site limit")
  tab = open_depot(small_depot())
  tab.focus("Post A")
  tab.type(label, "7")
  var changed = small_depot()
  changed.yard.put(post(1, 130, 80, kw: 50, cables: 3))
  changed.limits.add(period(22, 23, 0))
  tab.store(:unsent, "depot", json.encode(changed))
  wait(1s)
  expect tab.value("Cables") == "3" and tab.value(label) == "7"
}

test "a refused site limit says what would do, and changes nothing" {
  set_time_limit(2m)
  rule = "Site limit must be a whole number from 1 to 26,000 kW, or blank for none."
  (limits, shown) = each((Limits {}, ""), (Limits { site_kw: 90 }, "90"))
  tab = open_sample(:village, limits: limits)
  for entry in ["0", "26001", "62.5", "abc", "abc", "-5", "7 kW", "99999999999999999999"] {
    expect answer_to(tab, "Site limit", entry) == [rule] and tab.value("Site limit") == shown
  }

  expect saved_depot(tab).limits == limits and tab.is_disabled("Undo")
}

test "the site limit takes the ends of its range and a blank, and follows Undo" {
  set_time_limit(2m)
  tab = open_sample(:village)
  expect answer_to(tab, "Site limit", "26,000") == [] and tab.value("Site limit") == "26000"
  for blank in ["", " "] {
    expect answer_to(tab, "Site limit", "1") == [] and figures(tab)[2] == "1 kW"
    expect answer_to(tab, "Site limit", blank) == [] and tab.value("Site limit") == ""
    expect saved_depot(tab).limits.is_empty() and figures(tab)[2] == "120 kW"
  }

  tab.click("Undo")
  expect tab.value("Site limit") == "1" and figures(tab)[2] == "1 kW"
}

test "an entry that can't be used is explained, and changes nothing" {
  tab = open_depot(small_depot())
  enter(tab, "Width", "25")
  expect tab.is_visible("Lane 1 would be outside the fence.") and tab.value("Width") == "40.0"

  tab.focus("Post A")
  enter(tab, "Cable length", "50")
  expect tab.is_visible("Cable length must be from 2 m to 20 m.")
  enter(tab, "From top", "15")
  expect tab.is_visible("Post A would overlap Bay 1.") and tab.value("From top") == "8.0"
  enter(tab, "Power", "0")

  tab.focus("Bay 1")
  tab.type("Takes up to", "18 m articulated")
  expect tab.is_visible("Bay 1 would overlap Lane 1.") and tab.value("Takes up to") == "rigid"
  expect saved_depot(tab) == small_depot()
}

// The wait keeps two taps from counting as a double tap.
fn tap_at(tab: BrowserTab, x: Int, y: Int) {
  tab.finger_down(css("#yard"), F64(x), F64(y))
  tab.finger_up()
  wait(1s)
}

test "a post keeps the power that was typed when a finger taps the ground" {
  tab = open_on_a_phone(small_depot())
  tap_at(tab, 130, 80)
  tab.type("Power", "76")
  tap_at(tab, 350, 50)
  expect saved_depot(tab).yard.posts()[0].charger.rated_kw == 76
}

fn click_at(tab: BrowserTab, x: Int, y: Int) {
  pick_up(tab, x, y)
  tab.pointer_up()
  wait(1s)
}

// For the yard and each kind of piece: its name, a spot on it, and one of its fields with an entry.
const entries = [
  ("The yard", 350, 50, "Width", "41"),
  ("Bay 2", 152, 150, "From left", "14"),
  ("Post A", 130, 80, "Cable length", "9"),
  ("Lane 1", 50, 250, "Depth", "6"),
]

test "leaving an entry by a press anywhere on the plan does what Enter would have" {
  set_time_limit(3m)
  (_, x, y, label, entry) = each(entries)
  by_finger = each(true, false)
  tab = open_on_a_phone(small_depot())
  tap_at(tab, x, y)
  enter(tab, label, entry)
  entered = saved_depot(tab)
  expect entered != small_depot()

  for (name, next_x, next_y, _, _) in entries {
    tab.click("Undo")
    tap_at(tab, x, y)
    tab.type(label, entry)
    if by_finger { tap_at(tab, next_x, next_y) } else { click_at(tab, next_x, next_y) }
    expect tab.texts(css("#inspector h2")) == [name]
    expect saved_depot(tab) == entered
    if name != "The yard" { expect tab.is_focused(name) }
  }
}
