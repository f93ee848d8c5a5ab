// Entering restricted hours, and keeping them with the depot.
import test_tabs { BrowserTab, css, open_tab, role, wait }
import ./rules/depot { Depot }
import ./rules/limits { Limits }
import ./testing/builders { period }
import ./testing/tabs {
  enter, figures, least_supply_in, open_depot, open_file, open_on_a_phone, open_sample, saved_depot,
  small_depot, start_from,
}

with test_tabs

const times_rule = "A period has to end after it starts, in a night that runs from noon to noon."
const limit_rule = "A period's limit must be a whole number from 0 to 26,000 kW."
const count_rule = "A depot has up to 3 periods of restricted hours."

fn save_period(tab: BrowserTab, start: Str, end: Str, kw: Str) {
  tab.type("Start", start)
  tab.type("End", end)
  tab.type("Limit (kW)", kw)
  tab.click("Save")
}

fn add_period(tab: BrowserTab, start: Str, end: Str, kw: Str) {
  tab.click("Add a period")
  save_period(tab, start, end, kw)
}

fn periods(tab: BrowserTab) -> List<Text> { tab.texts(css(".period")) }

fn with_two_periods() -> Depot {
  Depot { ..small_depot(), limits: Limits { periods: [period(22, 23, 10), period(1, 2, 20)] } }
}

test "a refused period says what would do, and changes nothing" {
  set_time_limit(2m)
  tab = open_sample(:village)
  tab.click("Add a period")
  for (start, end, kw, rule) in [
    ("11:00", "13:00", "50", times_rule),
    ("22:00", "22:00", "50", times_rule),
    ("", "22:00", "50", "Fill in both times."),
    ("21:00", "22:00", "", limit_rule),
    ("21:00", "22:00", "-1", limit_rule),
    ("21:00", "22:00", "26001", limit_rule),
    ("21:00", "22:00", "62.5", limit_rule),
    ("21:00", "22:00", "abc", limit_rule),
  ] {
    save_period(tab, start, end, kw)
    expect tab.texts(role(:alert)) == [rule] and saved_depot(tab).limits.is_empty()
  }

  save_period(tab, "06:00", "12:00", "26000")
  expect periods(tab) == ["06:00 to 12:00, 26,000 kW"] and not tab.is_visible("Save")
}

test "a fourth period can't be added, even from a form that was open before the third" {
  (tab, other) = (open_depot(with_two_periods()), open_tab("/"))
  other.click("Add a period")
  add_period(tab, "03:00", "04:00", "0")
  tab.click("Add a period")
  expect tab.is_visible(count_rule) and not tab.is_visible("Save")
  other.click("Save")
  expect other.texts(role(:alert)) == [count_rule] and saved_depot(tab).limits.periods.size == 3
}

test "a period is changed or removed by itself, and Undo brings it back" {
  tab = open_depot(with_two_periods())
  tab.click("Change 01:00 to 02:00, 20 kW")
  expect ["Start", "End", "Limit (kW)"].map(it => tab.value(it)) == ["01:00", "02:00", "20"]
  save_period(tab, "03:00", "04:30", "5")
  expect periods(tab) == ["22:00 to 23:00, 10 kW", "03:00 to 04:30, 5 kW"]
  tab.click("Remove 22:00 to 23:00, 10 kW")
  expect periods(tab) == ["03:00 to 04:30, 5 kW"]
  for _ in 0..2 { tab.click("Undo") }
  expect saved_depot(tab) == with_two_periods()
}

test "a form keeps to its own period when another tab removes an earlier one" {
  (tab, other) = (open_depot(with_two_periods()), open_tab("/"))
  tab.click("Change 01:00 to 02:00, 20 kW")
  other.click("Remove 22:00 to 23:00, 10 kW")
  save_period(tab, "01:00", "02:00", "25")
  expect periods(other) == ["01:00 to 02:00, 25 kW"]
}

test "a form warns if another tab has changed its period, and then adds its own" {
  (tab, other) = (open_depot(with_two_periods()), open_tab("/"))
  for one in [tab, other] { one.click("Change 01:00 to 02:00, 20 kW") }
  save_period(other, "01:00", "02:00", "30")
  save_period(tab, "01:00", "03:00", "20")
  expect tab.texts(role(:alert))
    == ["This period was changed or removed in another tab. Save again to add what's here."]
  expect periods(other)[1..] == ["01:00 to 02:00, 30 kW"]
  tab.click("Save")
  expect periods(other)[1..] == ["01:00 to 02:00, 30 kW", "01:00 to 03:00, 20 kW"]
}

fn expect_the_limited_village(tab: BrowserTab) {
  expect figures(tab) == ["3 of 5", "95 kWh", "110 kW"] and tab.value("Site limit") == "110"
  expect periods(tab) == ["17:00 to 22:00, 0 kW", "21:00 to 00:30, 50 kW"]
  tab.type("Time of night", "749")
  expect tab.texts(css("#time, #site-meter")) == ["00:29", "Site 50 kW, limit 50 kW"]
  tab.type("Time of night", "750")
  expect tab.texts(css("#time, #site-meter")) == ["00:30", "Site 110 kW, limit 110 kW"]
}

test "the limits outlast a reload, reach another tab, go into a file and are undone" {
  set_time_limit(2m)
  (tab, other) = (open_sample(:village), open_tab("/"))
  enter(tab, "Site limit", "110")
  add_period(tab, "17:00", "22:00", "0")
  add_period(tab, "21:00", "00:30", "50")
  for one in [tab, other] { expect_the_limited_village(one) }
  tab.reload()
  expect_the_limited_village(tab)

  tab.click("Download")
  tab.click("The whole depot")
  start_from(tab, "Riverside, 18 buses")
  tab.click("Replace")
  expect tab.value("Site limit") == "" and periods(tab) == []
  open_file(tab, "depot.json", tab.downloads()[0].text())
  expect_the_limited_village(tab)

  enter(tab, "Site limit", "")
  expect figures(tab)[1] == "41 kWh"
  tab.click("Undo")
  expect_the_limited_village(tab)
}

test "three periods and their form fit a phone" {
  tab = open_on_a_phone(with_two_periods())
  add_period(tab, "03:00", "04:00", "26000")
  expect periods(tab).size == 3 and not tab.overflows_horizontally(css("html"))
}

test "a period from 12:00 to 12:00 lasts the whole night" {
  tab = open_sample(:village)
  add_period(tab, "12:00", "12:00", "75")
  expect periods(tab) == ["12:00 to 12:00, 75 kW"]
  expect saved_depot(tab).limits.periods.map(it => (it.from, it.to)) == [(0, 1440)]
  expect tab.texts(css("#short-buses :is(strong, b)")) == ["5", "5 kWh short"]
  wait(1s)
  expect figures(tab)[2] == "75 kW" and least_supply_in(tab) == ["75 kW"]
}
