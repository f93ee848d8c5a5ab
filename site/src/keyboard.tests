import test_tabs { css }
import ./pages { open_depot, saved_depot, small_depot }
import ./rules/helpers { bay, depot_of, lane, post, yard_of }

with test_tabs

test "a lane is widened with the keys alone" {
  tab = open_depot(small_depot())
  tab.focus("Lane 1")
  tab.press("enter")
  expect tab.is_focused("Width") and tab.texts(css("#inspector h2")) == ["Lane 1"]
  tab.type("Width", "35")
  tab.press("enter")
  expect saved_depot(tab).yard.pieces[3] == lane(1, 0, 230, 350, 50)
}

// With no buses, the timeline has no buttons that select a piece.
test "the keys lead from every piece to each of its own controls" {
  set_time_limit(2m)
  yard = yard_of(small_depot().yard.pieces + [bay(3, 200, 50), post(2, 50, 50)])
  (key, lets_go_first) = (each("enter", "space"), each(false, true))
  tab = open_depot(depot_of(yard, []))
  for piece in yard.pieces {
    tab.focus(piece.name())
    if lets_go_first { tab.press("escape") }
    tab.press(key)

    var visited = 0
    while tab.count(css("#inspector :focus")) == 1 {
      expect tab.texts(css("#inspector h2")) == [piece.name()]
      visited += 1
      tab.press("tab")
    }

    expect visited == tab.count(css("#inspector :is(input, select, button)"))
  }
}
