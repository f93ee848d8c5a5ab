// Whole nights in the samples, with bays and posts chosen through the page.
import test_tabs { BrowserTab, css, open_tab, wait }
import ./rules/depot { Depot }
import ./rules/limits { Limits }
import ./rules/samples { Sample }
import ./testing/builders { choices_in, period, post }
import ./testing/tabs {
  advice, edit_bus, figures, least_supply_in, open_depot, open_file, open_sample, saved_depot,
  show_the_table,
}

with test_tabs

const names = ["1", "2", "3", "4", "5"]

fn with_post_b(limits: Limits = Limits {}) -> BrowserTab {
  var depot = Depot { ..Sample.village.depot(), limits }
  depot.yard.put(post(2, 120, 25, kw: 150)) catch _ { panic("the spot is free") }
  open_depot(depot)
}

// Saves one field of a bus's form, and goes back to the timeline.
fn set(tab: BrowserTab, name: Str, label: Str, entry: Str) {
  show_the_table(tab)
  edit_bus(tab, name, label, entry)
  tab.click("The night")
}

// What the timeline says of a bus: its bay, any chosen post, and how it ends the night.
fn line(tab: BrowserTab, name: Str) -> List<Text> {
  tab.texts(css("[data-line='{name}'] :is(small, .end)"))
}

fn ends(tab: BrowserTab) -> List<Text> {
  names.flat_map(name => tab.texts(css("[data-line='{name}'] .end")))
}

fn pins(tab: BrowserTab) -> List<Text> {
  names.flat_map(name => tab.texts(css("[data-line='{name}'] .pinned")))
}

fn full_at(times: [Str]) -> List<Text> { times.map(time => "Full at {time}") }

test "each bus parks in its chosen bay, after a reload and from a file too" {
  set_time_limit(2m)
  tab = open_sample(:village)
  for name in names { set(tab, name, "Bay", "Bay {name}") }
  tab.click("Download")
  tab.click("The whole depot")
  other = open_tab("/", browser: "phone")
  open_file(other, "depot.json", tab.downloads()[0].text())
  for round, shown in [tab, tab, other] {
    if round == 1 { tab.reload() }
    expect pins(shown) == names.map(name => "Bay {name}")
    expect ends(shown) == full_at(["21:00", "22:39", "23:43", "02:32", "02:57"])
  }

  tab.click("Buses (5)")
  expect tab.texts(css("tbody td:nth-child(8)")) == names.map(name => "Bay {name}, Post A")
  expect tab.texts(css("tbody .pinned")) == names.map(name => "Bay {name}")
}

test "the times, the peak and the least supply follow the chosen posts" {
  set_time_limit(2m)
  tab = with_post_b()
  posts: List<Text> = ["Post A", "Post A", "Post A", "Post B", "Post B"]
  for i, name in names { set(tab, name, "Post", posts[i]) }
  wait(1s)
  expect pins(tab) == posts and tab.texts(css("[data-post=B] [data-line] strong")) == ["4", "5"]
  expect ends(tab) == full_at(["21:00", "22:39", "23:22", "00:04", "01:16"])
  expect figures(tab)[2] == "250 kW" and least_supply_in(tab) == ["78 kW"]
}

test "buses stay at their chosen post while another stands idle, and no post is offered" {
  set_time_limit(2m)
  tab = with_post_b(limits: Limits { periods: [period(17, 0, 0)] })
  expect tab.is_visible("Every bus is ready")
  for name in names { set(tab, name, "Post", "Post A") }
  expect ends(tab)[3..] == ["17 kWh short", "83 kWh short"]
  expect figures(tab) == ["3 of 5", "100 kWh", "120 kW"]
  expect advice(tab)
    == "No spot was found where a post would help. "
      + "Try raising the site's limits, or changing a short bus's Bay or Post."
  expect tab.count(css("#marker, .shade")) == 0
}

test "a chosen bay is kept for its bus, though a needier one then has none" {
  set_time_limit(2m)
  tab = open_sample(:village)
  set(tab, "3", "Bay", "Bay 2")
  tab.press_in("Bay 1", "delete")
  expect line(tab, "3")[0] == "Bay 2" and line(tab, "3")[1].starts_with("Full at")
  expect line(tab, "1") == ["No bay", "180 kWh short"] and figures(tab)[1] == "180 kWh"
  set(tab, "3", "Bay", "Any")
  expect line(tab, "3") == ["No bay", "160 kWh short"] and figures(tab)[1] == "160 kWh"
}

test "a removed bay's choice comes back with Undo, but not with a new bay of its name" {
  set_time_limit(2m)
  tab = open_sample(:village)
  set(tab, "3", "Bay", "Bay 1")
  chosen = saved_depot(tab)
  tab.press_in("Bay 1", "delete")
  expect choices_in(saved_depot(tab))[2] == (none, none)
  tab.click("Undo")
  expect saved_depot(tab) == chosen and pins(tab) == ["Bay 1"]
  tab.press_in("Bay 1", "delete")
  tab.click("Add bay")
  expect saved_depot(tab).yard.has_bay(1) and pins(tab) == []
  tab.click("Buses (5)")
  tab.click("Edit 3")
  expect tab.value("Bay") == ""
}

test "a short bus gets its chosen long bay, though a long bus then has none" {
  set_time_limit(2m)
  tab = open_sample(:riverside)
  set(tab, "101", "Bay", "Bay 16")
  set(tab, "101", "Post", "Post E")
  expect tab.texts(css("[data-post=E] [data-line='101'] .pinned")) == ["Bay 16", "Post E"]
  expect line(tab, "101")[2].starts_with("Full at")
  tab.click("Buses (18)")
  unparked = tab.texts(css("tbody tr", showing: "No bay"))
  expect unparked.size == 1 and unparked[0].contains("18 m articulated")
}

test "a list keeps choices by name, and a form keeps them through a new name" {
  set_time_limit(2m)
  tab = open_sample(:village)
  set(tab, "3", "Bay", "Bay 1")
  set(tab, "2", "Bay", "Bay 2")
  tab.click("Download")
  tab.click("The buses, as CSV")
  sheet = tab.downloads()[0].text()
  expect sheet.lines()[0] == "name,body,socket,arrives,leaves,need_kwh,intake_kw"
  expect sheet.lines().all(row => row.split(',').list().size == 7)
  open_file(tab, "buses.csv", sheet.replace("\n2,", "\n2A,"))
  tab.click("Replace")
  set(tab, "3", "Name", "3A")
  expect saved_depot(tab).fleet.buses.map(it => (it.name, it.chosen_bay))
    == [("1", none), ("2A", none), ("3A", 1), ("4", none), ("5", none)]
}
