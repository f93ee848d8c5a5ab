// Where the page says that another post would help, when the site has no limits.
import json
import test_tabs { BrowserTab, css, open_tab, wait }
import ./testing/builders { bay, bus, depot_of, post, yard_of }
import ./testing/tabs {
  advice, enter, figures, findings, least_supply_in, open_depot, open_sample, saved_depot,
  small_depot, start_from,
}

with test_tabs

test "the suggested post does what the page said it would" {
  tab = open_depot(small_depot())
  expect tab.is_visible("Trying every free spot…")
  wait(1s)
  expect tab.is_visible("At the marked spot it would make up 50 kWh, and every bus would be ready.")
  marked = tab.attribute(css("#marker .pin"), "transform")
  tab.click("Place Post B there")
  placed = saved_depot(tab).yard.posts()[1]
  expect marked == "translate({placed.x} {placed.y})"
  expect tab.is_visible("Every bus is ready")
  expect tab.count(css("#marker, #next-post, .shade")) == 0
}

test "a click on the marker places the post too, and a double click places only one" {
  tab = open_depot(small_depot())
  wait(1s)
  tab.double_click(css("#marker rect"))
  expect saved_depot(tab).yard.posts().size == 2
}

test "advice goes as soon as the depot or the new post changes" {
  tab = open_depot(small_depot())
  wait(1s)
  expect tab.count(css("#marker")) == 1
  tab.press_in("Bay 2", "right")
  expect tab.count(css("#marker")) == 0 and not tab.is_visible("Place Post B there")

  // Late does better to stay on Post A than to have 10 kW to itself, and Early gets less too.
  wait(1s)
  enter(tab, "New post: Power", "10")
  expect tab.count(css("#marker")) == 0
  wait(1s)
  expect tab.has_text(css("#next-post"), "No spot was found")

  // With 20 kW for eight hours, Late lacks 40 kWh, and Early has Post A to itself.
  enter(tab, "New post: Power", "20")
  wait(1s)
  expect tab.is_visible(
    "At the marked spot it would make up 10 kWh, and 1 bus would still leave short."
  )
  expect tab.texts(css("#takes")) == ["Buses would be matched afresh, and it would charge Late."]
}

test "advice goes when only the buses have changed" {
  tab = open_depot(small_depot())
  wait(1s)
  expect tab.has_text(css("#next-post"), "make up 50 kWh")
  needier = depot_of(small_depot().yard, [bus("Early", 22, 2, 170), bus("Late", 22, 6, 200)])
  tab.store(:unsent, "depot", json.encode(needier))
  expect tab.count(css("#marker")) == 0 and tab.is_visible("Trying every free spot…")
  wait(1s)
  expect tab.has_text(css("#next-post"), "make up 70 kWh")
}

test "a yard with no bays is told to add one" {
  tab = open_depot(depot_of(yard_of([]), [bus("7", 22, 6, 200)]))
  wait(1s)
  expect tab.is_visible("No post would help. Add a bay first.")
}

test "a bus that can't take the power isn't blamed on the posts" {
  tab = open_depot(depot_of(small_depot().yard, [bus("7", 22, 6, 200, intake: 20)]))
  wait(1s)
  expect tab.is_visible("It takes only 20 kW, and isn't here long enough for that.")
  expect tab.is_visible("No post can fill a bus that isn't here for long enough.")
}

test "more power isn't urged when one bus has no bay and the other can't take it" {
  buses = [bus("7", 22, 6, 200, intake: 20), bus("8", 22, 6, 200, body: :articulated)]
  tab = open_depot(depot_of(small_depot().yard, buses))
  wait(1s)
  expect tab.texts(css("#next-post .answer"))
    == ["No post would fill these buses. Add a bay, and let the others stay longer."]
}

// Each bay has a 100 kW post to itself, so a new one of 1 kW is no use.
test "in any mix of short buses, a better post is urged just when one would fill a bus" {
  yard = yard_of([bay(1, 50, 100), post(1, 65, 90), bay(2, 300, 100), post(2, 315, 90)])
  no_bay = bus("Long", 22, 6, 200, body: :articulated)
  too_brief = bus("Slow", 22, 6, 200, intake: 20)
  underpowered = bus("Needy", 22, 6, 900)
  buses = [no_bay, too_brief, underpowered].filter(_ => each(true, false))
  if buses.is_empty() { return }

  tab = open_depot(depot_of(yard, buses))
  enter(tab, "New post: Power", "1")
  wait(1s)
  expect tab.has_text(css("#next-post"), "Try more power") == buses.has(underpowered)
}

// This is README.md's example.
test "Riverside is mended by following the advice" {
  set_time_limit(2m)
  tab = open_tab("/")
  start_from(tab, "Riverside, 18 buses")
  expect tab.is_visible("3 buses leave short") and figures(tab)[1] == "455 kWh"
  expect advice(tab)
    == "At the marked spot it would make up 410 kWh, and 1 bus would still leave short."
  tab.click("Place Post F there")
  expect advice(tab) == "At the marked spot it would make up 45 kWh, and every bus would be ready."
  tab.click("Place Post G there")
  expect tab.is_visible("Every bus is ready")

  wait(1s)
  expect figures(tab)[2] == "920 kW" and least_supply_in(tab) == ["721 kW"]
  tab.click("Use it")
  expect tab.value("Site limit") == "721" and tab.is_visible("Every bus is ready")
}

// A post by the first bay would supply 300 kWh, and one by the long bay only 50.
test "the ground is brightest where a post would help most" {
  yard = yard_of([bay(1, 20, 100), bay(2, 330, 100, body: :articulated)])
  long = bus("Long", 22, 6, 50, body: :articulated)
  tab = open_depot(depot_of(yard, [bus("Rigid", 22, 6, 300), long]))
  wait(1s)
  expect wests_of(tab, 3).all(x => x < 130.0) and wests_of(tab, 3).size > 10
  expect wests_of(tab, 1).all(x => x > 250.0) and wests_of(tab, 1).size > 10
  expect wests_of(tab, 2) == []
}

// Where each strip of a shade begins.
fn wests_of(tab: BrowserTab, shade: Int) -> List<F64> {
  path = tab.attribute(css(".shade-{shade}"), "d") else ""
  path.split('M').list().filter_map(strip => strip.cut(' ').0.to_float())
}

test "neither the reasons nor the advice suggest a night crew, though one would fill every bus" {
  tab = open_sample(:village)
  expect tab.is_visible("Every bus is ready")
  tab.click("A night crew moves cables")
  expect figures(tab) == ["2 of 5", "420 kWh", "100 kW"]
  expect findings(tab) == [
    "2 | 210 kWh short | The posts that reach it have no cable or power to spare.",
    "3 | 160 kWh short | The posts that reach it have no cable or power to spare.",
    "5 | 50 kWh short | It waits until 06:00 for a cable at Post A.",
  ]
  wait(1s)
  expect tab.is_visible(
    "At the marked spot it would make up 370 kWh, and 1 bus would still leave short."
  )
}

test "a yard that has 26 posts is offered no more, and takes no more" {
  yard = yard_of(List.filled_by(26, i => post(i + 1, 10 + 10 * i, 10)) + [bay(1, 100, 150)])
  tab = open_depot(depot_of(yard, [bus("a", 22, 5, 100)]))
  wait(1s)
  expect tab.is_visible("The yard has all the posts that it can hold.")
  tab.click("Add post")
  expect tab.is_visible("A yard holds up to 60 bays, 26 posts and 20 lanes.")
  expect tab.is_disabled("Undo") and saved_depot(tab).yard == yard
}
