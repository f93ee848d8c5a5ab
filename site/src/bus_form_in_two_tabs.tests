// A bus's form is open in one tab while the depot is changed in another.
import json
import test_tabs { BrowserTab, css, open_tab, role, wait }
import ./rules/depot { Depot }
import ./rules/fleet { Bus, minute_at }
import ./rules/samples { Sample }
import ./testing/builders { bus, choices_in, choose, depot_of, yard_of }
import ./testing/tabs {
  chosen_in_form, edit_bus, figures, open_depot, saved_depot, show_the_table, small_depot,
}

with test_tabs

const warning = "This bus was changed in another tab. Save again to keep what's here."

fn open_list() -> BrowserTab {
  tab = open_tab("/")
  show_the_table(tab)
  tab
}

test "a form warns before it undoes another tab's change, and then saves" {
  set_time_limit(2m)
  (first, second) = (open_list(), open_list())
  first.click("Edit 903")
  edit_bus(second, "903", "Needs (kWh)", "500")
  expect figures(second)[1] == "410 kWh"

  first.type("Leaves", "05:10")
  first.click("Save")
  expect first.texts(role(:alert)) == [warning]
  expect first.value("Leaves") == "05:10" and first.value("Needs (kWh)") == "580"
  kept = saved_depot(first).fleet.buses[17]
  expect kept.need_kwh == 500 and kept.leaves == minute_at(5, 0)

  first.click("Save")
  expect not first.is_visible("Save")
  for tab in [first, second] {
    expect tab.texts(css("tbody tr", showing: "903"))
      == ["903 18 m articulated Front right 00:10 05:10 580 kWh 150 kW Bay 17, Post E 20 kWh short"]
    expect figures(tab)[1] == "430 kWh"
  }
}

test "a form warns before it brings back a bus that was removed" {
  set_time_limit(2m)
  (answer, count) = each(("Cancel", 17), ("Save", 18))
  (first, second) = (open_list(), open_list())
  first.click("Edit 431")
  second.click("Remove 431")
  first.click("Save")
  expect first.texts(role(:alert)) == [warning] and second.is_visible("Buses (17)")
  first.click(answer)
  expect not first.is_visible("Save") and second.is_visible("Buses ({count})")
}

test "a change to another bus brings no warning, and both are kept" {
  set_time_limit(2m)
  (first, second) = (open_list(), open_list())
  first.click("Edit 903")
  edit_bus(second, "101", "Needs (kWh)", "200")
  first.type("Needs (kWh)", "500")
  first.click("Save")
  expect not first.is_visible("Save") and figures(first)[1] == "410 kWh"
  buses = saved_depot(first).fleet.buses
  expect buses[0].need_kwh == 200 and buses[17].need_kwh == 500
}

const early = bus("Early", 22, 2, 150)
const late = bus("Late", 22, 6, 200)

// Each thing that another tab could leave in Early's place.
const successors: List<Bus?> = [
  early,
  none,
  Bus { ..early, name: "Renamed" },
  Bus { ..early, body: :articulated },
  Bus { ..early, socket: :tail },
  Bus { ..early, arrives: minute_at(22, 1) },
  Bus { ..early, leaves: minute_at(2, 1) },
  Bus { ..early, need_kwh: 151 },
  Bus { ..early, intake_kw: 149 },
]

// The other tab also changes the yard and Late, and puts Late first.
fn change_elsewhere(tab: BrowserTab, successor: Bus?, round: Int) -> Depot {
  others = [Bus { ..late, need_kwh: 201 + round }].list()
  buses = if successor is some(one) { others + [one] } else { others }
  depot = depot_of(yard_of(small_depot().yard.pieces[..3 - round]), buses)
  tab.store(:unsent, "depot", json.encode(depot))
  depot
}

test "after any two changes elsewhere, Save warns just when the bus isn't as it was last known" {
  set_time_limit(3m)
  changes = [each(successors), each(successors[..3] + successors[7..8])]
  tab = open_depot(small_depot())
  tab.click("Change Early")
  tab.type("Needs (kWh)", "90")

  var known = some(early)
  var depot = small_depot()
  for round, successor in changes {
    depot = change_elsewhere(tab, successor, round)
    now = depot.fleet.find("Early")
    if now == known { break }
    tab.click("Save")
    expect tab.texts(role(:alert)) == [warning]
    expect saved_depot(tab) == depot and tab.value("Needs (kWh)") == "90"
    known = now
  }

  tab.click("Save")
  others = depot.fleet.buses.filter(other => other.name != "Early")
  expect saved_depot(tab) == depot_of(depot.yard, others + [Bus { ..early, need_kwh: 90 }])
  expect not tab.is_visible("Save")
}

test "a Save that's refused for a mistake doesn't count as the warning" {
  (label, entry) = each(("Name", " "), ("Leaves", "21:00"), ("Needs (kWh)", "0"))
  tab = open_depot(small_depot())
  tab.click("Change Early")
  depot = change_elsewhere(tab, Bus { ..early, need_kwh: 151 }, 0)
  before = tab.value(label)
  tab.type(label, entry)
  tab.click("Save")
  expect not tab.is_visible(warning)
  tab.type(label, before)
  tab.click("Save")
  expect tab.is_visible(warning) and saved_depot(tab) == depot
}

test "a double click or a held Enter doesn't go past a first warning, or a second" {
  set_time_limit(2m)
  held_in: Text? = each(none, some("Name"), some("Save"))
  tab = open_depot(small_depot())
  tab.click("Change Early")
  for round in 0..2 {
    depot = change_elsewhere(tab, Bus { ..early, need_kwh: 151 + round }, round)
    if held_in is some(control) {
      tab.focus(control)
      tab.key_down("enter")
      tab.key_repeat("enter")
      tab.key_up("enter")
    } else {
      tab.double_click("Save")
    }

    expect tab.is_visible(warning) and saved_depot(tab) == depot
    wait(1s)
  }
}

test "the warning is brought into sight in a window that's too short for the form" {
  tab = open_depot(small_depot())
  tab.resize(800, 380)
  tab.click("Change Early")
  _ = change_elsewhere(tab, none, 0)
  tab.press_in("Name", "enter")
  (form, alert) = (tab.bounding_box(css("dialog")), tab.bounding_box(role(:alert)))
  expect alert.y >= form.y and alert.y + alert.height <= form.y + form.height
}

test "a form warns before it undoes a choice that another tab has made" {
  tab = open_depot(small_depot())
  tab.click("Change Early")
  chosen = each(choose(small_depot(), "Early", bay: 2), choose(small_depot(), "Early", post: 1))
  tab.store(:unsent, "depot", json.encode(chosen))
  tab.click("Save")
  expect tab.has_text(role(:alert), "changed in another tab") and saved_depot(tab) == chosen
}

test "a choice in an open form goes back to Any when another tab removes its piece" {
  (piece, add, left) = each(("Bay 2", "Add bay", ("", "1")), ("Post A", "Add post", ("2", "")))
  tab = open_depot(small_depot())
  other = open_tab("/")
  tab.click("Change Early")
  tab.type("Bay", "Bay 2")
  tab.type("Post", "Post A")
  other.press_in(piece, "delete")
  if each(false, true) { other.click(add) }
  expect chosen_in_form(tab) == left
  tab.click("Save")
  expect not tab.is_visible("Save")
  expect choices_in(saved_depot(tab))[0] == if piece == "Bay 2" { (none, 1) } else { (2, none) }
}

test "a choice that another tab removes and brings back by Undo is kept by an open form" {
  tab = open_depot(choose(Sample.village.depot(), "3", bay: 1))
  other = open_tab("/")
  tab.click("Buses (5)")
  tab.click("Edit 3")
  tab.type("Needs (kWh)", "170")
  other.press_in("Bay 1", "delete")
  expect chosen_in_form(tab) == ("", "")
  other.click("Undo")
  expect chosen_in_form(tab) == ("1", "")
  tab.click("Save")
  expect not tab.is_visible("Save")
  for saved in [saved_depot(tab), saved_depot(other)] {
    expect saved.fleet.find("3").map(it => (it.need_kwh, it.chosen_bay)) == some((170, some(1)))
  }
}

// What another tab could make of a depot in which Early has Bay 2 and Post A.
fn sequels_of(depot: Depot) -> List<Depot> {
  var no_bay = copy depot, no_post = copy depot
  no_bay.remove_piece(depot.yard.pieces[1])
  no_post.remove_piece(depot.yard.pieces[2])
  [depot, no_bay, no_post, small_depot(), choose(depot, "Early", bay: 1), Sample.empty.depot()]
}

test "whatever another tab does, Save loses no choice that it hasn't warned of" {
  set_time_limit(3m)
  start = choose(small_depot(), "Early", bay: 2, post: 1)
  (first, saves_between) = (each(sequels_of(start)), each(false, true))
  tab = open_depot(start)
  for second in sequels_of(start) {
    tab.store(:unsent, "depot", json.encode(start))
    wait(1s)
    tab.click("Change Early")
    tab.store(:unsent, "depot", json.encode(first))
    var warned_of: Bus? = none
    if saves_between and first != start {
      tab.click("Save")
      expect tab.is_visible(warning)
      warned_of = first.fleet.find("Early")
    }

    tab.store(:unsent, "depot", json.encode(second))
    wait(1s)
    tab.click("Save")
    expect tab.is_visible(warning) or second == start or second.fleet.find("Early") == warned_of
    if tab.is_visible(warning) {
      expect saved_depot(tab) == second
      tab.click("Cancel")
    } else if second == start {
      expect saved_depot(tab) == start
    }
  }
}

test "a choice that the planner changes while its piece is gone stays as they set it" {
  start = choose(small_depot(), "Early", bay: 2)
  (picks, chosen) = each<(List<Text>, Int?)>((["Bay 1"], 1), (["Bay 1", "Any"], none))
  tab = open_depot(start)
  tab.click("Change Early")
  tab.store(:unsent, "depot", json.encode(sequels_of(start)[1]))
  for pick in picks { tab.type("Bay", pick) }
  tab.store(:unsent, "depot", json.encode(start))
  tab.click("Save")
  expect saved_depot(tab) == choose(start, "Early", bay: chosen)
}
