// The least supply, as the page shows it.
import json
import test_tabs { css, wait }
import ./rules/depot { Depot }
import ./rules/limits { Limits }
import ./testing/builders { bus, depot_of, period }
import ./testing/tabs {
  drop_at, edit_bus, enter, figures, findings, least_supply_in, open_depot, open_sample, pick_up,
  point_at, small_depot,
}

with test_tabs

test "the village is ready at its least supply, which stays whatever the field holds" {
  set_time_limit(2m)
  tab = open_sample(:village)
  wait(1s)
  expect least_supply_in(tab) == ["76 kW"] and figures(tab)[2] == "120 kW"
  tab.click("Use it")
  expect figures(tab) == ["5 of 5", "0 kWh", "76 kW"] and tab.value("Site limit") == "76"
  enter(tab, "Site limit", "75")
  expect figures(tab) == ["4 of 5", "5 kWh", "75 kW"] and least_supply_in(tab) == ["76 kW"]
  tab.reload()
  wait(1s)
  expect least_supply_in(tab) == ["76 kW"]
}

test "Riverside's least supply depends on the way of sharing" {
  set_time_limit(2m)
  tab = open_sample(:riverside)
  wait(1s)
  expect least_supply_in(tab) == ["749 kW"]
  tab.type("Share power", "First to leave first")
  expect least_supply_in(tab) == [] and figures(tab)[..2] == ["16 of 18", "410 kWh"]
  wait(1s)
  expect least_supply_in(tab) == ["502 kW"]
  tab.click("Use it")
  expect figures(tab) == ["16 of 18", "410 kWh", "502 kW"]
  enter(tab, "Site limit", "501")
  expect tab.texts(css("#short-buses :is(strong, b)"))
    == ["431", "190 kWh short", "432", "220 kWh short", "323", "1 kWh short"]
}

test "the least supply allows for the restricted hours" {
  set_time_limit(2m)
  limits = Limits { periods: [period(17, 21, 0), period(20, 23, 300)] }
  tab = open_sample(:riverside, limits: limits, sharing: :first_out)
  wait(1s)
  expect least_supply_in(tab) == ["690 kW"]
}

test "there's no least supply, and no button, if nothing would be drawn" {
  shut = Depot { ..small_depot(), limits: Limits { periods: [period(13, 11, 0)] } }
  unreached = depot_of(small_depot().yard, [bus("a", 22, 6, 100, socket: :tail)])
  for tab in [open_sample(:empty), open_depot(shut), open_depot(unreached)] {
    wait(1s)
    expect not tab.has_text(css(".verdict"), "Least supply") and not tab.is_visible("Use it")
  }
}

test "the least supply goes as soon as a drag or another tab changes the depot" {
  set_time_limit(2m)
  tab = open_depot(small_depot())
  wait(1s)
  expect least_supply_in(tab) == ["49 kW"] and tab.has_text(css(".verdict"), "Least supply")
  pick_up(tab, 130, 80)
  point_at(tab, 135, 80)
  wait(1s)
  expect least_supply_in(tab) == [] and not tab.is_visible("Use it")
  drop_at(tab, 135, 80)
  wait(1s)
  expect least_supply_in(tab) == ["49 kW"]

  tab.store(:unsent, "depot", json.encode(depot_of(small_depot().yard, [bus("a", 22, 6, 80)])))
  expect least_supply_in(tab) == []
  wait(1s)
  expect least_supply_in(tab) == ["10 kW"]
}

test "a site limit above the least supply can leave a bus short" {
  set_time_limit(2m)
  tab = open_sample(:village, sharing: :first_out)
  tab.click("Buses (5)")
  edit_bus(tab, "3", "Needs (kWh)", "190")
  edit_bus(tab, "5", "Leaves", "02:00")
  wait(1s)
  expect least_supply_in(tab) == ["81 kW"]
  for kw in ["90", "117"] {
    enter(tab, "Site limit", kw)
    expect tab.is_visible("Every bus is ready")
  }

  enter(tab, "Site limit", "100")
  wait(1s)
  expect findings(tab) == ["5 | 47 kWh short | The site's supply costs it 47 kWh."]
  expect least_supply_in(tab) == ["81 kW"]
}
