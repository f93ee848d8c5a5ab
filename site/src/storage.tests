// Keeping the depot in the browser.
import json
import test_tabs { open_blank_tab, open_tab }
import ./rules/depot { Depot }
import ./testing/tabs { open_depot, saved_depot, small_depot, visit_with }

with test_tabs

test "a save that can't be read is owned up to" {
  tab = open_blank_tab()
  visit_with(tab, "[", area: each(:unsent, :local))
  warning = "The depot that was saved here can't be read, so this is a sample."
  expect tab.is_visible(warning)
  tab.click("A night crew moves cables")
  expect not tab.is_visible(warning)
}

test "a depot in the browser's local storage is opened, and gives way to later changes" {
  tab = open_blank_tab()
  tab.store(:local, "depot", json.encode(small_depot()))
  tab.visit("/")
  expect tab.is_visible("Buses (2)")
  tab.click("A night crew moves cables")
  tab.reload()
  expect tab.is_checked("A night crew moves cables")
  expect saved_depot(tab).yard == small_depot().yard
}

test "the page still works when nothing can be saved" {
  tab = open_depot(small_depot())
  tab.set_storage_full(true)
  tab.type("Share power", "First to leave first")
  expect tab.is_visible("Every bus is ready")
}

// A test can't kill its browser. `:unsent` is the one area that outlasts that.
test "a change is saved where a killed browser can't lose it" {
  tab = open_tab("/")
  tab.click("A night crew moves cables")
  kept = json.try_decode<Depot>(tab.stored(:unsent, "depot") else "")
  expect kept?.policy.has_crew == some(true)
}
