// The chart of the night, under the plan.
import test_tabs { css, open_tab, wait }
import ./rules/depot { Depot }
import ./rules/limits { Limits }
import ./testing/builders { bus, depot_of, period }
import ./testing/tabs { open_depot, open_sample, small_depot }

with test_tabs

// 22:00 is minute 600 of the night, 02:00 is 840, 04:00 is 960 and 06:00 is 1080.
test "the timeline draws each bus's stay and power, and their sum for the post" {
  tab = open_depot(small_depot())
  expect tab.texts(css("#timeline .end"))
    == ["Peak 50 kW", "Peak 50 of 50 kW", "50 kWh short", "Full at 04:00"]
  expect tab.texts(css(".hours span")) == ["22", "23", "00", "01", "02", "03", "04", "05", "06"]
  expect tab.attribute(css("[data-line=Late] svg"), "viewBox") == "600 -150 480 150"
  expect tab.attribute(css("[data-line=Early] .stay"), "d") == "M600 0V-150H840V0z"
  expect tab.attribute(css("[data-line=Early] .power"), "d") == "M600 0V-25H840V0z"
  expect tab.attribute(css("[data-line=Late] .power"), "d") == "M600 0V-25H840V0zM840 0V-50H960V0z"
  expect tab.attribute(css("[data-line=Late] .full"), "d") == "M960 0V-150H1080V0z"
  expect tab.attribute(css("[data-post=A] .load"), "d") == "M600 0V-50H840V0zM840 0V-50H960V0z"
}

test "a bus with no bay is listed too, and one that has a bay can be found on the plan" {
  long = bus("Long", 22, 6, 90, body: :articulated)
  tab = open_depot(depot_of(small_depot().yard, [long, bus("Late", 22, 6, 200)]))
  expect tab.texts(css("[data-line=Long] :is(small, .end)")) == ["No bay", "90 kWh short"]
  tab.click("Find Late")
  expect tab.texts(css("#inspector h2")) == ["Bay 1"]
}

test "a depot with no buses says so" {
  tab = open_depot(depot_of(small_depot().yard, []))
  expect tab.is_visible("No buses yet") and tab.is_visible("Add some buses to see their night.")
  expect tab.is_disabled("Play the night")
}

test "the playhead and the hours are placed along the night" {
  tab = open_depot(small_depot())
  tab.type("Time of night", "720")
  expect (tab.attribute(css(".playhead i"), "style") else "").contains("left: 25%")
  expect (tab.attribute(css(".hours span", text: "04"), "style") else "").contains("left: 75%")
}

test "finding a piece brings the plan into sight, at any zoom" {
  set_time_limit(2m)
  tab = open_tab("/")
  tab.resize(1280, 600)
  for _ in 0..each(0, 2) {
    tab.click("Zoom in")
    wait(1s)
  }

  tab.click(each("Find Post C", "Find Post E"))
  wait(1s)
  frame = tab.bounding_box("Plan of the yard")
  expect 0.0 < frame.y + frame.height / 2.0 < 600.0
}

test "the first row is the site's, which has no line without limits" {
  tab = open_depot(small_depot())
  expect tab.texts(css("#timeline .who"))[0] == "Site"
  expect tab.attribute(css("#site .load"), "d") == "M600 0V-50H960V0z"
  expect tab.count(css("#site .rating")) == 0
}

// The hours that are shown run from minute 600 to 1080, and the first period starts before them.
test "the site's dashed line follows the limit in force, and breaks off where there's none" {
  periods = [period(17, 23, 0), period(22, 0, 30), period(2, 3, 70)]
  tab = open_depot(Depot { ..small_depot(), limits: Limits { periods } })
  expect tab.attribute(css("#site .rating"), "d") == "M600 0H660V-30H720M840 -70H900"
  expect tab.attribute(css("#site .load"), "d") == "M660 0V-30H720V0zM720 0V-50H1002V0z"
  expect tab.attribute(css("#site svg"), "viewBox") == "600 -70 480 70"

  capped = open_depot(Depot { ..small_depot(), limits: Limits { site_kw: 40, periods } })
  expect capped.attribute(css("#site .rating"), "d") == "M600 0H660V-30H720V-40H1080"
  expect capped.texts(css("#site .end")) == ["Peak 40 kW"]
}

test "the site's row adds up all the posts, and is drawn even if they may give nothing" {
  expect open_sample(:riverside).texts(css("#site .end")) == ["Peak 750 kW"]
  tab = open_depot(Depot { ..small_depot(), limits: Limits { periods: [period(13, 11, 0)] } })
  expect tab.texts(css("#site .end")) == ["Peak 0 kW"]
  expect tab.attribute(css("#site svg"), "viewBox") == "600 -1 480 1"
}
