// A bus's form is open in one tab while the depot is changed in another.
import test_tabs { BrowserTab, css, open_tab, role }
import ./pages { saved_depot }
import ./rules/fleet { minute_at }

with test_tabs

const warning = "This bus was changed in another tab. Save again to keep what's here."

fn open_list() -> BrowserTab {
  tab = open_tab("/")
  tab.click(css("[role=tab]", showing: "Buses"))
  tab
}

fn save_with(tab: BrowserTab, name: Str, label: Str, entry: Str) {
  tab.click("Edit {name}")
  tab.type(label, entry)
  tab.click("Save")
}

fn missing(tab: BrowserTab) -> Text { tab.texts(css("#figures dd"))[1] }

test "a form warns before it undoes another tab's change, and then saves" {
  (first, second) = (open_list(), open_list())
  first.click("Edit 903")
  save_with(second, "903", "Needs (kWh)", "500")
  expect missing(second) == "410 kWh"

  first.type("Leaves", "05:10")
  first.click("Save")
  expect first.texts(role(:alert)) == [warning]
  expect first.value("Leaves") == "05:10" and first.value("Needs (kWh)") == "580"
  kept = saved_depot(first).fleet.buses[17]
  expect kept.need_kwh == 500 and kept.leaves == minute_at(5, 0)

  first.click("Save")
  expect not first.is_visible("Save")
  for tab in [first, second] {
    expect tab.texts(css("tbody tr:last-child :is(.short, :nth-child(5), td:nth-child(6))"))
      == ["05:10", "580 kWh", "20 kWh short"]
    expect missing(tab) == "430 kWh"
  }
}

test "a form warns before it brings back a bus that was removed" {
  (answer, count) = each(("Cancel", 17), ("Save", 18))
  (first, second) = (open_list(), open_list())
  first.click("Edit 431")
  second.click("Remove 431")
  first.click("Save")
  expect first.texts(role(:alert)) == [warning] and second.is_visible("Buses (17)")
  first.click(answer)
  expect not first.is_visible("Save") and second.is_visible("Buses ({count})")
}

test "a change to another bus brings no warning, and both are kept" {
  (first, second) = (open_list(), open_list())
  first.click("Edit 903")
  save_with(second, "101", "Needs (kWh)", "200")
  first.type("Needs (kWh)", "500")
  first.click("Save")
  expect not first.is_visible("Save") and missing(first) == "410 kWh"
  buses = saved_depot(first).fleet.buses
  expect buses[0].need_kwh == 200 and buses[17].need_kwh == 500
}
