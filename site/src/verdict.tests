// What the verdict says when the site has no limits, and when it doubts its own matching.
import json
import test_tabs { css }
import ./rules/fleet { Bus }
import ./testing/builders { bay, bus, depot_of, post, yard_of }
import ./testing/nights { least_missing_in }
import ./testing/random_depots { random_buses, random_row, row_depot }
import ./testing/tabs { doubt, enter, figures, open_depot, small_depot }
import ./views/words

with test_tabs

// On one 50 kW cable, Early is full at 01:00. The crew moves the cable at 01:10, and Late then
// takes until 05:10.
test "when all is well, the closest calls are listed, and a cable that has moved on is dotted" {
  tab = open_depot(small_depot())
  tab.click("A night crew moves cables")
  expect tab.count(css(".passed-on")) == 0
  tab.focus("Post A")
  tab.type("Cables", "1")
  expect tab.texts(css("#closest :is(strong, b)"))
    == ["Late", "50 min to spare", "Early", "1 h 00 min to spare"]
  expect tab.texts(css("#closest small"))[0] == "Full at 05:10, and leaves at 06:00."
  expect tab.count(css(".cable")) == 2 and tab.attribute(css(".passed-on"), "data-cable") == "Early"
}

// At 59 kW for 61 minutes, it gets all but one kilowatt-minute of its 60 kWh.
test "a bus that's short by the least amount keeps the page from saying that all are ready" {
  yard = yard_of([bay(1, 100, 100), bay(2, 135, 100), post(1, 135, 95, kw: 200)])
  brief = Bus { ..bus("Brief", 22, 6, 60, intake: 59), arrives: 600, leaves: 661 }
  tab = open_depot(depot_of(yard, [brief, bus("Long", 22, 6, 100)]))
  expect tab.texts(css("#verdict")) == ["1 bus leaves short"]
  expect figures(tab) == ["1 of 2", "1 kWh", "200 kW"]
  expect tab.texts(css("#short-buses :is(strong, b)")) == ["Brief", "1 kWh short"]
  expect tab.count(css(".verdict.short")) == 1 and tab.count(css(".verdict.ready")) == 0
  tab.click("Buses (2)")
  expect tab.texts(css("td .short")) == ["1 kWh short"] and tab.count(css("td .ready")) == 1

  tab.store(:unsent, "depot", json.encode(depot_of(yard, [Bus { ..brief, leaves: 662 }])))
  expect tab.texts(css("#verdict")) == ["Every bus is ready"]
  expect tab.count(css(".verdict.short")) == 0 and tab.count(css(".verdict.ready")) == 1
}

// If b3 had the only bay where Post B reaches b2, then b2 would be 80 kWh short.
test "no bus is called short where two buses only have to change both bay and post" {
  yard = yard_of([
    bay(1, 52, 23, heading: :south),
    bay(2, 105, 150, heading: :south),
    bay(3, 154, 72),
    post(1, 97, 144, kw: 100, cables: 1, length: 108),
    post(2, 20, 15, kw: 75, cables: 2, length: 143),
  ])
  b2 = Bus { ..bus("b2", 22, 6, 80, socket: :rear_left, intake: 100), arrives: 673, leaves: 744 }
  b3 = Bus { ..bus("b3", 22, 6, 306, intake: 100), arrives: 621, leaves: 1120 }
  tab = open_depot(depot_of(yard, [b2, b3]))
  expect tab.texts(css("#verdict")) == ["Every bus is ready"]
  expect tab.texts(css("[data-post=A] .who")) == ["Post A 1 cable", "b3 Bay 3"]
  expect tab.texts(css("[data-post=B] .who")) == ["Post B 2 cables", "b2 Bay 1"]
}

// A and B overlap from 23:00 until A is full at midnight. C starts after both are done.
test "the peak draw adds up the posts that run at once" {
  bays = [bay(1, 20, 100), bay(2, 150, 100), bay(3, 280, 100)]
  posts = [post(1, 35, 90, length: 30), post(2, 165, 90, length: 30), post(3, 295, 90, length: 30)]
  buses = [
    bus("A", 22, 6, 60, intake: 30),
    bus("B", 23, 6, 80, intake: 40),
    bus("C", 2, 6, 50, intake: 50),
  ]
  tab = open_depot(depot_of(yard_of(bays[..] + posts), buses))
  expect figures(tab) == ["3 of 3", "0 kWh", "70 kW"]
}

test "serving the first to leave, or a night crew, can do without another post" {
  tab = open_depot(small_depot())
  tab.type("Share power", "First to leave first")
  expect tab.is_visible("Every bus is ready")

  // On one 44 kW cable, Early is full by 01:25, so Late can start at 01:35 and not at 02:00.
  tab.focus("Post A")
  tab.type("Cables", "1")
  enter(tab, "Power", "44")
  expect tab.texts(css("#short-buses b")) == ["24 kWh short"]
  tab.click("A night crew moves cables")
  expect tab.texts(css("#short-buses b")) == ["6 kWh short"]
}

// Some matching fills all nine of these buses, but the search doesn't find it.
test "a bus isn't flatly called short when a better matching would fill it" {
  buses = random_buses(68, 9).map(it => {
    need_kwh = min(it.need_kwh, (it.leaves - it.arrives) * 2 / 3)
    Bus { ..it, body: :rigid, intake_kw: 150, need_kwh }
  })

  tab = open_depot(depot_of(random_row(68, bays: 11, posts: 6), buses))
  expect tab.texts(css("#verdict")) == ["Every bus is ready"] or tab.is_visible(doubt)
}

test "the page shows the least that can be missing, or says that it may not" {
  set_time_limit(5m)
  (count, seed) = (each(5, 8, 10), each(0..24))
  depot = row_depot(seed, count, posts: 3 + seed % 4)
  tab = open_depot(depot)
  if count == 5 { expect not tab.is_visible(doubt) }

  least = least_missing_in(depot, step_limit: 1_000_000)
  expect figures(tab)[1] == words.kwh(least) or tab.is_visible(doubt)
}

// Every bay has a 100 kW post that reaches its nose alone.
test "there's no doubt in a large depot whose short buses couldn't do better anywhere" {
  bays = List.filled_by(9, i => bay(i + 1, 10 + 40 * i, 100))
  posts = List.filled_by(9, i => post(i + 1, 27 + 40 * i, 90, length: 20))
  hopeless = [bus("Tail", 22, 6, 90, socket: :tail), bus("Needy", 22, 6, 810)]
  others = List.filled_by(7, i => bus("{i}", 22, 6, 100))
  tab = open_depot(depot_of(yard_of(bays + posts), hopeless + others))
  expect figures(tab)[..2] == ["7 of 9", "100 kWh"] and not tab.is_visible(doubt)
}
