import test_tabs { css, open_tab }
import ./pages { open_depot, saved_depot, small_depot }
import ./rules/helpers { bay, depot_of, lane, post, yard_of }

with test_tabs

test "a lane is widened with the keys alone" {
  tab = open_depot(small_depot())
  tab.focus("Lane 1")
  tab.press("enter")
  expect tab.is_focused("Width") and tab.texts(css("#inspector h2")) == ["Lane 1"]
  tab.type("Width", "35")
  tab.press("enter")
  expect saved_depot(tab).yard.pieces[3] == lane(1, 0, 230, 350, 50)
}

// With no buses, the timeline has no buttons that select a piece.
test "the keys lead from every piece to each of its own controls" {
  set_time_limit(2m)
  yard = yard_of(small_depot().yard.pieces + [bay(3, 200, 50), post(2, 50, 50)])
  (key, lets_go_first) = (each("enter", "space"), each(false, true))
  tab = open_depot(depot_of(yard, []))
  for piece in yard.pieces {
    tab.focus(piece.name())
    if lets_go_first { tab.press("escape") }
    tab.press(key)

    var visited = 0
    while tab.count(css("#inspector :focus")) == 1 {
      expect tab.texts(css("#inspector h2")) == [piece.name()]
      visited += 1
      tab.press("tab")
    }

    expect visited == tab.count(css("#inspector :is(input, select, button)"))
  }
}

test "keys that are pressed in the buses' table leave the selected post alone" {
  tab = open_tab("/")
  tab.click("Post A")
  tab.click("Buses (18)")
  tab.focus("Remove 431")
  for key in ["delete", "backspace", "d", "r"] { tab.press(key) }
  expect tab.count(css(".cabinet")) == 5
  expect tab.texts(css("#figures dd")) == ["15 of 18", "455 kWh", "750 kW"]
  expect tab.texts(css("#inspector h2")) == ["Post A"] and tab.is_disabled("Undo")
}

test "Backspace on the crew's switch leaves a post, which Delete removes once it's clicked" {
  tab = open_tab("/")
  tab.click("Post A")
  tab.click("A night crew moves cables")
  tab.press("backspace")
  expect tab.is_focused(css("[role=switch]")) and tab.is_visible("Post A")
  expect tab.count(css(".cabinet")) == 5
  tab.click("Post A")
  tab.press("delete")
  expect tab.count(css(".cabinet")) == 4 and not tab.is_visible("Post A")
}

test "a post that's found from the timeline is removed by Delete, and Undo brings it back" {
  tab = open_tab("/")
  tab.click("Find Post B")
  tab.press("delete")
  expect tab.texts(css(".letter")) == ["A", "C", "D", "E"]
  tab.click("Undo")
  expect tab.texts(css(".letter")) == ["A", "B", "C", "D", "E"]
}
