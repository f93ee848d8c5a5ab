import json
import test_tabs { css, open_tab }
import ./rules/fleet { Bus }
import ./testing/builders { bay, bus, depot_of, post, yard_of }
import ./testing/tabs { figures, open_depot, open_on_a_phone, small_depot }

with test_tabs

test "the first screen shows Riverside, and who leaves short there" {
  tab = open_tab("/")
  expect tab.texts(css("#verdict")) == ["3 buses leave short"]
  expect tab.texts(css("#short-buses strong")) == ["903", "431", "432"]
  expect tab.count(css(".bus")) == 18 and tab.count(css(".bus.short")) == 3
  expect tab.count(css(".cable")) == 16
}

test "the help opens and closes" {
  tab = open_tab("/")
  tab.click("How it works")
  expect tab.is_visible("Duplicate the selected piece")
  tab.click("Close")
  expect not tab.is_visible("Duplicate the selected piece")
}

test "the page fits a phone" {
  tab = open_on_a_phone(small_depot())
  tab.focus("Post A")
  expect not tab.overflows_horizontally(css("html"))
  tab.click("Buses (2)")
  expect not tab.overflows_horizontally(css("html"))
}

test "the plan stays still while the findings beside it change" {
  tab = open_tab("/")
  before = tab.bounding_box(css("#ground"))
  for name in ["Post A", "Post B", "Post C"] { tab.press_in(name, "backspace") }
  expect tab.count(css("#short-buses li")) > 8 and tab.bounding_box(css("#ground")) == before
}

test "no run of clicks and keys breaks the page" {
  set_time_limit(3m)
  tab = open_depot(small_depot())
  tab.run_random_steps(150)
}

// On one 50 kW cable, Early is full at 01:00. The crew moves the cable at 01:10, and Late then
// takes until 05:10.
test "when all is well, the closest calls are listed, and a cable that has moved on is dotted" {
  tab = open_depot(small_depot())
  tab.click("A night crew moves cables")
  expect tab.count(css(".passed-on")) == 0
  tab.focus("Post A")
  tab.type("Cables", "1")
  expect tab.texts(css("#closest :is(strong, b)"))
    == ["Late", "50 min to spare", "Early", "1 h 00 min to spare"]
  expect tab.texts(css("#closest small"))[0] == "Full at 05:10, and leaves at 06:00."
  expect tab.count(css(".cable")) == 2 and tab.attribute(css(".passed-on"), "data-cable") == "Early"
}

// At 59 kW for 61 minutes, it gets all but one kilowatt-minute of its 60 kWh.
test "a bus that's short by the least amount keeps the page from saying that all are ready" {
  yard = yard_of([bay(1, 100, 100), bay(2, 135, 100), post(1, 135, 95, kw: 200)])
  brief = Bus { ..bus("Brief", 22, 6, 60, intake: 59), arrives: 600, leaves: 661 }
  tab = open_depot(depot_of(yard, [brief, bus("Long", 22, 6, 100)]))
  expect tab.texts(css("#verdict")) == ["1 bus leaves short"]
  expect figures(tab) == ["1 of 2", "1 kWh", "200 kW"]
  expect tab.texts(css("#short-buses :is(strong, b)")) == ["Brief", "1 kWh short"]
  expect tab.count(css(".verdict.short")) == 1 and tab.count(css(".verdict.ready")) == 0
  tab.click("Buses (2)")
  expect tab.texts(css("td .short")) == ["1 kWh short"] and tab.count(css("td .ready")) == 1

  tab.store(:unsent, "depot", json.encode(depot_of(yard, [Bus { ..brief, leaves: 662 }])))
  expect tab.texts(css("#verdict")) == ["Every bus is ready"]
  expect tab.count(css(".verdict.short")) == 0 and tab.count(css(".verdict.ready")) == 1
}

// The bay's bus would cover y 105 to 285, and this one covers the last 12 m of that.
test "a short bus in a long bay is drawn at the end where its cable is" {
  yard = yard_of([bay(1, 100, 100, body: :articulated), post(1, 90, 280)])
  tab = open_depot(depot_of(yard, [bus("a", 22, 6, 100, socket: :tail)]))
  expect tab.attribute(css(".bus > g:first-child"), "transform") == "translate(117.5 225)"
}

// The page once gave b3 the only bay where Post B reaches b2, and called b2 80 kWh short.
test "no bus is called short where two buses only have to change both bay and post" {
  yard = yard_of([
    bay(1, 52, 23, heading: :south),
    bay(2, 105, 150, heading: :south),
    bay(3, 154, 72),
    post(1, 97, 144, kw: 100, cables: 1, length: 108),
    post(2, 20, 15, kw: 75, cables: 2, length: 143),
  ])
  b2 = Bus { ..bus("b2", 22, 6, 80, socket: :rear_left, intake: 100), arrives: 673, leaves: 744 }
  b3 = Bus { ..bus("b3", 22, 6, 306, intake: 100), arrives: 621, leaves: 1120 }
  tab = open_depot(depot_of(yard, [b2, b3]))
  expect tab.texts(css("#verdict")) == ["Every bus is ready"]
  expect tab.texts(css("[data-post=A] .who")) == ["Post A 1 cable", "b3 Bay 3"]
  expect tab.texts(css("[data-post=B] .who")) == ["Post B 2 cables", "b2 Bay 1"]
}
