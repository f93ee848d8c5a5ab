// A piece moves only as far as the pointer drags it across the screen.
import json
import test_tabs { BrowserTab, css, open_tab, wait }
import ./rules/depot { Depot }
import ./rules/geometry { Point }
import ./rules/moves { moved }
import ./rules/samples { Sample }
import ./rules/yard { Yard }
import ./testing/builders { bay, depot_of, lane, post, yard_of }
import ./testing/tabs { enter, figures, open_depot, open_on_a_phone, saved_depot, small_depot }

with test_tabs

// The coordinates are pixels from the window's corner, however the page has scrolled.
fn point_on_screen(tab: BrowserTab, x: F64, y: F64) {
  app = tab.bounding_box(css(".app"))
  tab.point_at(css(".app"), x - app.x, y - app.y)
}

fn middle_of(tab: BrowserTab, target: Str) -> (F64, F64) {
  box = tab.bounding_box(target)
  (box.x + box.width / 2.0, box.y + box.height / 2.0)
}

fn scroll(tab: BrowserTab, pixels: F64) {
  tab.scroll_by(css("#yard"), 0.0, pixels)
  wait(1s)
}

// The focus is left in Post A's Power, which is below the bottom of the window.
fn riverside_after_typing(width: Int, height: Int) -> BrowserTab {
  tab = open_tab("/")
  tab.resize(width, height)
  tab.click("Post A")
  scroll(tab, 300.0)
  enter(tab, "Power", "160")
  scroll(tab, -2000.0)
  tab
}

test "in a short window, a click after typing only selects a post" {
  set_time_limit(2m)
  (width, height) = each((1280, 600), (1366, 657), (1366, 625))
  tab = riverside_after_typing(width, height)
  ground = tab.bounding_box(css("#ground"))
  (x, y) = middle_of(tab, "Post B")
  point_on_screen(tab, x, y)
  tab.pointer_down()
  point_on_screen(tab, x + 1.0, y)
  tab.pointer_up()
  expect tab.texts(css("#inspector h2")) == ["Post B"]
  expect (tab.value("From left"), tab.value("From top")) == ("26.0", "1.5")
  expect figures(tab)[..2] == ["15 of 18", "455 kWh"]
  expect tab.bounding_box(css("#ground")) == ground
  tab.click("Undo")
  expect saved_depot(tab) == Sample.riverside.depot()
}

test "in a short window, a drag after typing moves a post just as far as the mouse" {
  set_time_limit(2m)
  tab = riverside_after_typing(1280, 600)
  metre = tab.bounding_box(css("#ground")).width / 66.0
  (x, y) = middle_of(tab, "Post B")
  point_on_screen(tab, x, y)
  tab.pointer_down()
  point_on_screen(tab, x + 2.0 * metre, y)
  tab.pointer_up()
  expect saved_depot(tab).yard.posts()[1].point() == Point { x: 280, y: 15 }
}

// In the largest yard, one pixel can be more than a step of the grid.
fn vast_depot() -> Depot {
  var yard = Yard(1500, 1500)
  for piece in [bay(1, 300, 300), post(1, 700, 300), lane(1, 300, 700, 400, 100)] {
    yard.put(piece)
  }

  depot_of(yard, [])
}

test "no click or tap that slips a little moves a piece, or stretches a lane" {
  set_time_limit(2m)
  by_finger = each(true, false)
  slips = if by_finger { [(1.0, 0.0), (-5.0, 5.0)] } else { [(0.0, 1.0), (-3.0, 2.0)] }
  tab = open_on_a_phone(vast_depot())
  for target in ["Bay 1", "Post A", "Lane 1", css(".corner")] {
    for (dx, dy) in slips {
      (x, y) = middle_of(tab, target)
      if by_finger {
        app = tab.bounding_box(css(".app"))
        tab.finger_down(css(".app"), x - app.x, y - app.y)
        tab.finger_move(css(".app"), x + dx - app.x, y + dy - app.y)
        tab.finger_up()
      } else {
        point_on_screen(tab, x, y)
        tab.pointer_down()
        point_on_screen(tab, x + dx, y + dy)
        tab.pointer_up()
      }

      expect saved_depot(tab) == vast_depot()
      wait(1s)
    }
  }

  expect tab.texts(css("#inspector h2")) == ["Lane 1"] and tab.is_disabled("Undo")
}

// The ways that the plan can move under a pointer that stays still.
type Upset = scroll | zoom | widen

fn upset(tab: BrowserTab, how: Upset) {
  match how {
    :scroll => tab.scroll_by("Post A", 0.0, 60.0)
    :zoom => tab.press_in("Plan of the yard", "+")
    :widen => tab.resize(1500, 600)
  }

  wait(1s)
}

test "however the plan moves under the pointer, a piece goes just as far as the pointer does" {
  set_time_limit(3m)
  (how, metres_before, metres_after) = (each(Upset.all), each(0, 2), each(0, 3))
  tab = open_depot(depot_of(yard_of([post(1, 130, 80)]), []))
  tab.resize(1280, 600)
  before = tab.bounding_box(css("#ground"))
  var (x, y) = middle_of(tab, "Post A")
  point_on_screen(tab, x, y)
  tab.pointer_down()
  x += F64(metres_before) * before.width / 40.0
  point_on_screen(tab, x, y)

  upset(tab, how)
  after = tab.bounding_box(css("#ground"))
  expect after != before
  point_on_screen(tab, x + F64(metres_after) * after.width / 40.0 + 0.5, y)
  tab.pointer_up()
  expect saved_depot(tab).yard.pieces == [post(1, 130 + 10 * (metres_before + metres_after), 80)]
}

test "a click doesn't put back a piece that another tab has just moved or removed" {
  tab = open_depot(small_depot())
  tab.hover("Post A")
  tab.pointer_down()
  var changed = small_depot()
  piece = changed.yard.pieces[2]
  if each(true, false) {
    changed.yard.put(moved(piece, 50, 0))
  } else {
    changed.remove_piece(piece)
  }

  tab.store(:unsent, "depot", json.encode(changed))
  tab.pointer_up()
  expect saved_depot(tab) == changed
}
