// How the plan draws the buses, in the morning and as the night plays.
import test_tabs { BrowserTab, css, wait }
import ./rules/fleet { minute_at }
import ./rules/limits { Limits }
import ./testing/builders { bay, bus, depot_of, period, post, yard_of }
import ./testing/tabs { open_depot, open_sample, small_depot }

with test_tabs

fn go_to(tab: BrowserTab, hour: Int) { tab.type("Time of night", "{minute_at(hour, 0)}") }

test "the plan shows each bus's charge, its cable and the post's power at the chosen time" {
  tab = open_depot(small_depot())
  expect tab.texts(css("[data-bus=Early] .note")) == ["−50"]

  go_to(tab, 0)
  expect tab.texts(css("#time")) == ["00:00"] and tab.texts(css(".bus .note")) == ["33%", "25%"]
  expect tab.texts(css(".meter")) == ["50 kW"] and tab.count(css(".current")) == 2

  go_to(tab, 3)
  expect tab.texts(css(".bus:not(.away) :is(.name, .note)")) == ["Late", "75%"]
  expect tab.count(css(".cable")) == 1 and tab.count(css(".idle")) == 0

  go_to(tab, 5)
  expect tab.texts(css(".bus:not(.away) :is(.name, .note)")) == ["Late", "100%"]
  expect tab.count(css(".idle")) == 1 and tab.count(css(".meter, .current")) == 0

  go_to(tab, 6)
  expect tab.texts(css("#time")) == ["Morning"] and tab.count(css(".away")) == 0
}

test "the night plays, pauses, goes on from there and ends in the morning" {
  tab = open_depot(small_depot())
  tab.set_frame_rate(10)
  tab.click("Play the night")
  wait(2s)
  tab.click("Pause")
  paused_at = tab.texts(css("#time"))[0]
  expect "23:15" <= paused_at <= "23:30"
  wait(2s)
  expect tab.texts(css("#time")) == [paused_at]

  tab.press("p")
  wait(2s)
  expect "00:30" <= tab.texts(css("#time"))[0] <= "01:00"
  wait(10s)
  expect tab.texts(css("#time")) == ["Morning"] and tab.is_visible("Play the night")
}

test "moving the slider stops the playing" {
  tab = open_depot(small_depot())
  tab.click("Play the night")
  wait(1s)
  go_to(tab, 1)
  wait(1s)
  expect tab.texts(css("#time")) == ["01:00"]
}

// A roof's battery is 103 long, and Late has three quarters of its need at 03:00.
test "a bus is drawn with its own charge and its own socket" {
  tab = open_depot(depot_of(small_depot().yard, [bus("Late", 0, 6, 200, socket: :front_left)]))
  go_to(tab, 3)
  expect tab.attribute(css(".charge"), "height") == "77"
  expect tab.attribute(css(".socket"), "cx") == "140"
    and tab.attribute(css(".socket"), "cy") == "130"
}

fn site_at(tab: BrowserTab, hour: Int, minute: Int) -> Text {
  tab.type("Time of night", "{minute_at(hour, minute)}")
  tab.texts(css("#site-meter")).join("")
}

test "the site's draw and its limit are shown at the chosen time" {
  set_time_limit(2m)
  periods = [period(17, 21, 0), period(20, 23, 300)]
  tab = open_sample(:riverside, limits: Limits { periods }, sharing: :first_out)
  expect tab.count(css("#site-meter")) == 0
  expect site_at(tab, 20, 59) == "Site 0 kW, limit 0 kW"
  expect site_at(tab, 21, 0) == "Site 300 kW, limit 300 kW"
  expect site_at(tab, 22, 59) == "Site 300 kW, limit 300 kW"
  expect site_at(tab, 23, 0) == "Site 750 kW, no limit"

  capped = open_sample(:riverside, limits: Limits { site_kw: 600, periods }, sharing: :first_out)
  expect site_at(capped, 23, 0) == "Site 600 kW, limit 600 kW"
  expect site_at(capped, 6, 59) == "Site 0 kW, limit 600 kW"
}

// The bay's bus would cover y 105 to 285, and this one covers the last 12 m of that.
test "a short bus in a long bay is drawn at the end where its cable is" {
  yard = yard_of([bay(1, 100, 100, body: :articulated), post(1, 90, 280)])
  tab = open_depot(depot_of(yard, [bus("a", 22, 6, 100, socket: :tail)]))
  expect tab.attribute(css(".bus > g:first-child"), "transform") == "translate(117.5 225)"
}
