// The table of buses.
import test_tabs { BrowserTab, css, in_row, open_tab, role }
import ./rules/fleet { Body, Socket }
import ./testing/builders { bay, bus, choose, depot_of, post, yard_of }
import ./testing/tabs { open_depot, small_depot }

with test_tabs

fn cells(tab: BrowserTab, column: Int) -> List<Text> {
  tab.texts(css("tbody td:nth-child({column})"))
}

test "the table has each bus's figures, and sorts times through midnight" {
  buses = [bus("A", 1, 4, 160, intake: 60), bus("B", 23, 7, 50, socket: :tail)]
  tab = open_depot(depot_of(small_depot().yard, buses))
  tab.click("Buses (2)")
  expect tab.texts(css("tbody td")) == [
    "A", "12 m rigid", "Nose", "01:00", "04:00", "160 kWh", "60 kW", "Bay 1, Post A",
    "10 kWh short", "", "B", "12 m rigid", "Tail", "23:00", "07:00", "50 kWh", "150 kW", "Bay 2",
    "50 kWh short", "",
  ]

  tab.click(role(:button, "Arrives"))
  expect cells(tab, 4) == ["23:00", "01:00"]
}

test "a double click removes one bus, which Undo brings back" {
  tab = open_depot(small_depot())
  tab.click("Buses (2)")
  tab.double_click("Remove Early")
  expect cells(tab, 1) == ["Late"]
  tab.click("Undo")
  expect cells(tab, 1) == ["Early", "Late"]
}

test "a window 1,280 wide shows all of the largest shortfall, and of the longest body" {
  tab = open_tab("/")
  tab.resize(1280, 800)
  tab.click("Change 432")
  tab.type("Needs (kWh)", "1000")
  tab.click("Save")
  tab.click("Buses (18)")
  for (name, text) in [("432", "1,000 kWh short"), ("901", "18 m articulated")] {
    cell = in_row(name, css("td", text: text))
    expect tab.count(cell) == 1 and not tab.overflows_horizontally(cell)
  }
}

// Each column has its widest text. The first window is 1,280 wide less a scroll bar.
test "in a wide window only a long name is cut, however the table is sorted" {
  set_time_limit(3m)
  yard = yard_of([bay(60, 100, 100, body: :articulated), post(23, 115, 90, kw: 1000)])
  buses = List.filled_by(6, i => {
    (body, socket) = (Body.all[i % 2], Socket.all[i])
    bus("Coach 100{i}", 20, 8, 1000, socket: socket, body: body, intake: 1000)
  })

  long = bus("W".repeat(24), 20, 8, 1)
  tab = open_depot(choose(depot_of(yard, buses + [long]), "Coach 1000", bay: 60, post: 23))
  tab.resize(each(1265, 1280, 1920), 800)
  tab.click("Buses (7)")
  expect tab.count(css(".pinned")) == 2
  expect cells(tab, 8).has("Bay 60, Post W") and cells(tab, 9).has("1,000 kWh short")
  for heading in tab.texts(css("th button")) {
    tab.click(role(:button, heading))
    expect not tab.overflows_horizontally(
      css("th, th button, th button *, td:not(:first-child), .data-table")
    )
    expect not tab.overflows_horizontally(css("td, td *", showing: "Coach"))
  }
}
