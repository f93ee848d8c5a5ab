import json
import test_tabs { BrowserTab, css, open_blank_tab, open_tab }
import ./pages { open_depot, saved_depot, small_depot, visit_with }
import ./rules/depot { Depot }

with test_tabs

fn open_file(tab: BrowserTab, name: Str, text: Str) {
  tab.add_file(name, "text/plain", text.bytes)
  tab.type(css("input[type=file]"), name)
}

fn start_from(tab: BrowserTab, label: Str) {
  tab.click("Start from")
  tab.click(label)
}

test "a sample replaces another at once, but asks before it replaces someone's work" {
  tab = open_tab("/")
  start_from(tab, "Village garage, 5 buses")
  expect tab.is_visible("Buses (5)")
  tab.click("A night crew moves cables")
  start_from(tab, "An empty yard")
  tab.click("Cancel")
  expect tab.is_visible("Buses (5)")
  start_from(tab, "An empty yard")
  tab.click("Replace")
  expect tab.is_visible("No buses yet")
  tab.click("Undo")
  expect tab.is_visible("Buses (5)") and not tab.is_checked("A night crew moves cables")
}

test "a depot that's downloaded opens in another browser" {
  tab = open_depot(small_depot())
  tab.click("Download")
  tab.click("The whole depot")
  other = open_tab("/", browser: "phone")
  open_file(other, "depot.json", tab.downloads()[0].text())
  expect saved_depot(other) == small_depot()
}

test "the buses go out to a spreadsheet and come back changed, and the yard stays" {
  tab = open_depot(small_depot())
  tab.click("Download")
  tab.click("The buses, as CSV")
  sheet = tab.downloads()[0].text()
  expect sheet.lines()[1] == "Early,rigid,nose,22:00,02:00,150,150"
  open_file(tab, "Buses.CSV", sheet.replace("02:00", "5:00"))
  tab.click("Replace")
  expect tab.is_visible("Every bus is ready") and saved_depot(tab).yard == small_depot().yard
}

test "a file that breaks a rule is refused" {
  tab = open_depot(small_depot())
  open_file(tab, "overlap.json", json.encode(small_depot()).replace("135", "110"))
  expect tab.is_visible("overlap.json wasn't opened. It isn't a depot from this page.")
  open_file(tab, "none.csv", "name,body,socket,arrives,leaves,need_kwh,intake_kw\n")
  expect tab.is_visible("none.csv wasn't opened. It has no buses.")
  expect saved_depot(tab) == small_depot()
}

test "a save that can't be read is owned up to" {
  tab = open_blank_tab()
  visit_with(tab, "[", area: each(:unsent, :local))
  warning = "The depot that was saved here can't be read, so this is a sample."
  expect tab.is_visible(warning)
  tab.click("A night crew moves cables")
  expect not tab.is_visible(warning)
}

test "a depot that an earlier version saved is opened, and gives way to later changes" {
  tab = open_blank_tab()
  tab.store(:local, "depot", json.encode(small_depot()))
  tab.visit("/")
  expect tab.is_visible("Buses (2)")
  tab.click("A night crew moves cables")
  tab.reload()
  expect tab.is_checked("A night crew moves cables")
  expect saved_depot(tab).yard == small_depot().yard
}

test "the page still works when nothing can be saved" {
  tab = open_depot(small_depot())
  tab.set_storage_full(true)
  tab.type("Share power", "First to leave first")
  expect tab.is_visible("Every bus is ready")
}

// A test can't kill its browser. `:unsent` is the one area that outlasts that.
test "a change is saved where a killed browser can't lose it" {
  tab = open_tab("/")
  tab.click("A night crew moves cables")
  kept = json.try_decode<Depot>(tab.stored(:unsent, "depot") else "")
  expect kept?.policy.has_crew == some(true)
}
