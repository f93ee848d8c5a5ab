// What the keys do, and where the focus has to be for that.
import test_tabs { BrowserTab, css, open_tab, wait }
import ./testing/builders { bay, depot_of, lane, post, yard_of }
import ./testing/tabs { enter, figures, open_depot, pick_up, saved_depot, small_depot }

with test_tabs

const piece_keys = ["r", "d", "delete", "backspace"]
const yard_panel = "section[aria-label='The yard']"

test "a lane is widened with the keys alone" {
  tab = open_depot(small_depot())
  tab.focus("Lane 1")
  tab.press("enter")
  expect tab.is_focused("Width") and tab.texts(css("#inspector h2")) == ["Lane 1"]
  enter(tab, "Width", "35")
  expect saved_depot(tab).yard.pieces[3] == lane(1, 0, 230, 350, 50)
}

// With no buses, the timeline has no buttons that select a piece.
test "the keys lead from every piece to each of its own controls" {
  set_time_limit(2m)
  yard = yard_of(small_depot().yard.pieces + [bay(3, 200, 50), post(2, 50, 50)])
  (key, lets_go_first) = (each("enter", "space"), each(false, true))
  tab = open_depot(depot_of(yard, []))
  for piece in yard.pieces {
    tab.focus(piece.name())
    if lets_go_first { tab.press("escape") }
    tab.press(key)

    var visited = 0
    while tab.count(css("#inspector :focus")) == 1 {
      expect tab.texts(css("#inspector h2")) == [piece.name()]
      visited += 1
      tab.press("tab")
    }

    expect visited == tab.count(css("#inspector :is(input, select, button)"))
  }
}

test "keys that are pressed in the buses' table leave the selected post alone" {
  tab = open_tab("/")
  tab.click("Post A")
  tab.click("Buses (18)")
  tab.focus("Remove 431")
  for key in ["delete", "backspace", "d", "r"] { tab.press(key) }
  expect tab.count(css(".cabinet")) == 5
  expect figures(tab) == ["15 of 18", "455 kWh", "750 kW"]
  expect tab.texts(css("#inspector h2")) == ["Post A"] and tab.is_disabled("Undo")
}

test "Backspace on the crew's switch leaves a post, which Delete removes once it's clicked" {
  tab = open_tab("/")
  tab.click("Post A")
  tab.click("A night crew moves cables")
  tab.press("backspace")
  expect tab.is_focused(css("[role=switch]")) and tab.is_visible("Post A")
  expect tab.count(css(".cabinet")) == 5
  tab.click("Post A")
  tab.press("delete")
  expect tab.count(css(".cabinet")) == 4 and not tab.is_visible("Post A")
}

test "a post that's found from the timeline is removed by Delete, and Undo brings it back" {
  tab = open_tab("/")
  tab.click("Find Post B")
  tab.press("delete")
  expect tab.texts(css(".letter")) == ["A", "C", "D", "E"]
  tab.click("Undo")
  expect tab.texts(css(".letter")) == ["A", "B", "C", "D", "E"]
}

// Bay 3 has room to be turned and duplicated, so each of the keys would change the yard.
fn open_with_a_bay_selected() -> BrowserTab {
  yard = yard_of(small_depot().yard.pieces + [bay(3, 260, 60)])
  tab = open_depot(depot_of(yard, small_depot().fleet.buses))
  wait(1s)
  tab.focus("Bay 3")
  tab
}

fn expect_keys_to_do_nothing(tab: BrowserTab) {
  before = saved_depot(tab)
  for key in piece_keys {
    tab.press(key)
    expect saved_depot(tab) == before
  }

  expect tab.texts(css("#inspector h2")) == ["Bay 3"]
}

// Each walk leaves the panel by one of its ends, and goes on to that end of the page.
test "no control outside the yard's panel lets a key change the depot" {
  set_time_limit(3m)
  (details, start, step, end) = each(
    ("The night", "Add bay", "shift+tab", "Start from"),
    ("The night", "Remove", "tab", "Find Late"),
    ("Buses (2)", "Remove", "tab", "Remove Late"),
  )

  tab = open_with_a_bay_selected()
  tab.click(details)
  tab.press_in(start, step)
  while not tab.is_focused(end) {
    expect tab.count(css("{yard_panel} :focus")) == 0
    expect_keys_to_do_nothing(tab)
    tab.press(step)
  }

  expect_keys_to_do_nothing(tab)
}

test "nor does a key change it from a menu, a dialog, or with the focus on nothing" {
  tab = open_with_a_bay_selected()
  tab.click(each(css("h1"), css("#verdict"), "Start from", "How it works", "Change Early"))
  expect_keys_to_do_nothing(tab)
}

test "the keys act on the piece from anywhere in the panel, but only type in its fields" {
  set_time_limit(2m)
  tab = open_with_a_bay_selected()
  before = saved_depot(tab)
  for key in piece_keys {
    for control in ["Add bay", "Time of night", "Zoom in", "Duplicate"] {
      tab.focus("Bay 3")
      tab.press_in(control, key)
      expect saved_depot(tab) != before
      tab.press("ctrl+z")
    }
  }

  tab.focus("Bay 3")
  tab.point_at(css(yard_panel), 6.0, 100.0)
  tab.pointer_down()
  tab.pointer_up()
  tab.press("r")
  expect saved_depot(tab) != before

  tab.type("From left", "")
  expect_keys_to_do_nothing(tab)
  expect tab.value("From left") == "r"
}

type Way = click | corner | add | duplicate | advice | marker | find_post | find_bus | find_by_key

test "the keys work straight after a piece is chosen in any way" {
  set_time_limit(3m)
  tab = open_depot(small_depot())
  wait(1s)
  tab.focus("Lane 1")
  tab.focus("Add a bus")
  match each(Way.all) {
    :click => tab.click("Post A")
    :corner => {
      pick_up(tab, 300, 280)
      tab.pointer_up()
    }
    :add => tab.click("Add post")
    :duplicate => tab.click("Duplicate")
    :advice => tab.click("Place Post B there")
    :marker => tab.click(css("#marker rect"))
    :find_post => tab.click("Find Post A")
    :find_bus => tab.click("Find Late")
    :find_by_key => tab.press_in("Find Late", "enter")
  }

  (chosen, pieces) = (tab.texts(css("#inspector h2"))[0], saved_depot(tab).yard.pieces)
  expect pieces.any(piece => piece.name() == chosen)
  tab.press("delete")
  expect saved_depot(tab).yard.pieces == pieces.filter(piece => piece.name() != chosen)
}

test "P, Escape, Undo and Redo work inside the panel and outside it" {
  tab = open_with_a_bay_selected()
  before = saved_depot(tab)
  tab.press("r")
  turned = saved_depot(tab)
  tab.focus(each("Add bay", "Add a bus"))
  tab.press("ctrl+z")
  expect saved_depot(tab) == before
  tab.press("ctrl+shift+z")
  expect saved_depot(tab) == turned and turned != before
  tab.press("escape")
  expect tab.texts(css("#inspector h2")) == ["The yard"]
  tab.press("p")
  expect tab.is_visible("Pause")
}

test "the keys move, turn and remove a piece" {
  tab = open_depot(small_depot())
  tab.focus("Bay 2")
  tab.press("left")
  expect tab.is_visible("Bay 2 would overlap Bay 1.")
  for key in ["shift+right", "shift+right", "right", "up", "r"] { tab.press(key) }
  expect saved_depot(tab).yard.pieces[1] == bay(2, 135, 140, heading: :east)
  tab.press("delete")
  expect tab.is_visible("No free bay takes it.") and tab.count(css(".bus")) == 1
}
