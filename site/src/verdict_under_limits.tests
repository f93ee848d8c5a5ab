// What the verdict says under the site's limits.
import test_tabs { BrowserTab, css, wait }
import ./rules/charging { Policy }
import ./rules/depot { Depot }
import ./rules/limits { Limits }
import ./testing/builders { bay, bus, depot_of, period, post, yard_of }
import ./testing/tabs {
  doubt, enter, figures, findings, open_depot, open_sample, show_the_table, small_depot,
}

with test_tabs

fn places(tab: BrowserTab) -> List<Text> {
  show_the_table(tab)
  tab.texts(css("tbody td", showing: "Bay"))
}

test "a bus that only the supply leaves short says so, and the matching is doubted" {
  tab = open_sample(:village, limits: Limits { site_kw: 75 })
  expect findings(tab) == ["5 | 5 kWh short | The site's supply costs it 5 kWh."]
  expect tab.is_visible(doubt)
}

test "a bus that would be short anyway gives that reason first, and no bus moves" {
  set_time_limit(2m)
  usual_places = places(open_sample(:riverside))
  tab = open_sample(:riverside, limits: Limits { site_kw: 500 })
  expect figures(tab) == ["14 of 18", "732 kWh", "500 kW"]
  expect findings(tab) == [
    "903 | 313 kWh short | Post E can't give it enough power by 05:00. The site's supply costs it 268 kWh.",
    "902 | 9 kWh short | The site's supply costs it 9 kWh.",
    "431 | 190 kWh short | No cable reaches its rear right socket in any bay that takes it.",
    "432 | 220 kWh short | No cable reaches its tail socket in any bay that takes it.",
  ]
  expect places(tab) == usual_places and usual_places.size == 18
}

test "restricted hours cost buses energy with no site limit, and more with one" {
  set_time_limit(2m)
  periods = [period(17, 21, 0), period(20, 23, 300)]
  tab = open_sample(:riverside, limits: Limits { periods }, sharing: :first_out)
  expect figures(tab)[1] == "481 kWh"
  expect findings(tab).filter(it => it.contains("supply")) == [
    "902 | 40 kWh short | The site's supply costs it 40 kWh.",
    "105 | 31 kWh short | The site's supply costs it 31 kWh.",
  ]

  tighter = open_sample(:riverside, limits: Limits { site_kw: 600, periods }, sharing: :first_out)
  expect figures(tighter) == ["12 of 18", "591 kWh", "600 kW"]
}

// Early is short for its post's sake, and Late is full at 04:00.
test "limits that cost no bus energy bring no doubt, and change no reason or advice" {
  tab = open_depot(Depot { ..small_depot(), limits: Limits { periods: [period(2, 3, 0)] } })
  expect findings(tab) == ["Early | 50 kWh short | Post A can't give it enough power by 02:00."]
  expect tab.is_visible("Full at 05:00") and not tab.is_visible(doubt)
  enter(tab, "New post: Power", "10")
  wait(1s)
  expect tab.has_text(css("#next-post"), "Try more power or longer cables.")
}

test "a bus that the limits keep from ever getting a cable is still listed with its post" {
  yard = yard_of([bay(1, 100, 100), bay(2, 135, 100), post(1, 135, 95, cables: 1)])
  buses = [bus("a", 22, 5, 100), bus("b", 22, 5, 100)]
  tab = open_depot(depot_of(yard, buses, policy: Policy { has_crew: true }, limits: Limits {
    site_kw: 10,
  }))

  expect findings(tab)[1] == "b | 100 kWh short | The site's supply costs it 100 kWh."
  expect tab.count(css("[data-post=A] [data-line]")) == 2 and tab.count(css(".cable")) == 1
  expect places(tab).map(place => place.ends_with("Post A")) == [true, true]
}
