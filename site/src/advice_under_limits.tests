// Where the page says that another post would help, when the site has limits.
import test_tabs { BrowserTab, css, wait }
import ./rules/depot { Depot }
import ./rules/fleet { minute_at }
import ./rules/geometry { Point }
import ./rules/limits { Limits }
import ./rules/samples { Sample }
import ./testing/builders { bus, fleet_of, period }
import ./testing/tabs { advice, enter, figures, open_depot, open_sample, saved_depot }

with test_tabs

const until_midnight = Limits { periods: [period(17, 0, 0)] }

fn numbers_in(text: Str) -> List<Int> { text.split(' ').list().filter_map(word => word.to_int()) }

// The kWh that the advice would make up, and the buses that would still leave short.
fn offer(tab: BrowserTab) -> (Int, Int) {
  said = advice(tab)
  expect said.starts_with("At the marked spot it would make up")
  numbers = numbers_in(said)
  (numbers[0], if said.ends_with("every bus would be ready.") { 0 } else { numbers[1] })
}

// Each strip is drawn as "M{left} {top}h{width}v{depth}h{-width}z".
fn is_shaded(tab: BrowserTab, x: Int, y: Int) -> Bool {
  paths = [1, 2, 3].map(shade => tab.attribute(css(".shade-{shade}"), "d") else "").join("")
  paths.split('M').list().any(strip => {
    parts = strip.replace("h", " ").replace("v", " ").split(' ').list()
    [left, top, width, depth, ..] = parts.filter_map(part => part.to_float()) else return false
    left < F64(x) < left + width and top < F64(y) < top + depth
  })
}

test "a post is offered where only restricted hours leave buses short" {
  tab = open_sample(:village, limits: until_midnight)
  expect figures(tab)[..2] == ["3 of 5", "100 kWh"]
  expect advice(tab) == "At the marked spot it would make up 100 kWh, and every bus would be ready."

  // No post can stand in the lane, which is 20 m from the top.
  [x, y] = marked_spot(tab) else panic("a spot has two coordinates")
  expect is_shaded(tab, x, y) and not is_shaded(tab, x, 200)
  tab.click("Place Post B there")
  expect saved_depot(tab).yard.posts()[1].point() == Point { x, y }
  expect figures(tab)[..2] == ["5 of 5", "0 kWh"]
  tab.type("Time of night", "{minute_at(23, 59)}")
  expect tab.texts(css("#site-meter")) == ["Site 0 kW, limit 0 kW"]
}

fn marked_spot(tab: BrowserTab) -> List<Int> {
  transform = tab.attribute(css("#marker .pin"), "transform") else panic("a spot is marked")
  numbers_in(transform.replace("(", " ").replace(")", " "))
}

test "the offer holds under a site limit too" {
  tab = open_sample(:village, limits: Limits { site_kw: 200, periods: [period(17, 1, 0)] })
  expect figures(tab)[1] == "218 kWh"
  (saving, short) = offer(tab)
  expect saving >= 160
  tab.click("Place Post B there")
  expect figures(tab)[0] == "{5 - short} of 5" and numbers_in(figures(tab)[2])[0] <= 200
}

test "a post is offered where the restricted hours allow some power" {
  tab = open_sample(:village, limits: Limits { periods: [period(17, 2, 40)] })
  expect figures(tab)[1] == "40 kWh" and offer(tab).0 >= 25
}

test "a bus that no post could help doesn't hide those that one would" {
  village = Sample.village.depot()
  long = bus("6", 22, 6, 300, body: :articulated, intake: 100)
  fleet = fleet_of(village.fleet.buses + [long])
  tab = open_depot(Depot { ..village, fleet, limits: until_midnight })
  expect figures(tab)[1] == "400 kWh"
  expect advice(tab)
    == "At the marked spot it would make up 100 kWh, and 1 bus would still leave short."
}

test "Riverside, once it's mended, is offered another post for restricted hours" {
  set_time_limit(2m)
  mended = open_sample(:riverside, sharing: :first_out)
  wait(1s)
  mended.click("Place Post F there")
  expect mended.is_visible("Every bus is ready")
  tab = open_depot(Depot { ..saved_depot(mended), limits: until_midnight })
  expect figures(tab)[..2] == ["14 of 18", "654 kWh"] and offer(tab).0 >= 250
}

test "no ground is shaded where no post helps" {
  tab = open_sample(:village, limits: Limits { site_kw: 60 })
  expect advice(tab) == "No spot was found where a post would help. Try raising the site's limits."
  expect tab.count(css("#marker, .shade")) == 0
}

test "Riverside's offer, with no limits and with a site limit" {
  set_time_limit(2m)
  tab = open_sample(:riverside)
  expect advice(tab)
    == "At the marked spot it would make up 410 kWh, and 1 bus would still leave short."
  expect marked_spot(tab) == [180, 160]
  enter(tab, "Site limit", "500")
  expect figures(tab)[1] == "732 kWh" and offer(tab).0 >= 283
}

test "where the supply is what's short, the advice is to raise it" {
  tab = open_sample(:village, limits: Limits { site_kw: 60 })
  expect tab.texts(css("#short-buses :is(strong, b)"))
    == ["4", "83 kWh short", "5", "118 kWh short"]
  expect figures(tab)[1] == "200 kWh"
  wait(1s)
  expect tab.texts(css("#next-post .answer"))
    == ["No spot was found where a post would help. Try raising the site's limits."]
}

test "the advice quotes a night under the limits" {
  set_time_limit(2m)
  tab = open_sample(:riverside, limits: Limits { site_kw: 502 }, sharing: :first_out)
  wait(1s)
  expect figures(tab) == ["16 of 18", "410 kWh", "502 kW"]
  expect tab.is_visible(
    "At the marked spot it would make up 313 kWh, and 1 bus would still leave short."
  )
  tab.click("Place Post F there")

  // The saving and what's left are each rounded up.
  expect figures(tab) == ["17 of 18", "98 kWh", "502 kW"]
}
