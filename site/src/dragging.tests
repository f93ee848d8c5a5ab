// Dragging a piece, and clicking one, with a mouse or one finger.
import json
import test_tabs { BrowserTab, css, open_tab, wait }
import ./rules/depot { Depot }
import ./rules/geometry { Point }
import ./rules/moves { moved }
import ./rules/samples { Sample }
import ./rules/yard { Yard }
import ./testing/builders { bay, depot_of, lane, post, yard_of }
import ./testing/tabs {
  drop_at, enter, figures, open_depot, open_on_a_phone, pick_up, point_at, saved_depot, small_depot,
}

with test_tabs

test "cables follow a post as it's dragged, and the drag is one step to undo" {
  tab = open_depot(small_depot())
  expect tab.attribute(css("[data-cable=Early] .wire"), "d") == "M130 80L117 103L117 105"
  pick_up(tab, 130, 80)
  point_at(tab, 120, 70)
  expect tab.attribute(css("[data-cable=Early] .wire"), "d") == "M120 70L117 103L117 105"
  drop_at(tab, 330, 50)
  expect tab.count(css(".cable")) == 0 and tab.is_visible("2 buses leave short")
  expect saved_depot(tab).yard.pieces[2] == post(1, 330, 50, kw: 50)

  tab.click("Undo")
  expect saved_depot(tab) == small_depot() and tab.is_disabled("Undo")
  tab.click("Redo")
  tab.reload()
  expect tab.is_visible("2 buses leave short")
}

test "a piece that's dropped where it doesn't fit stays at the last place that it did" {
  tab = open_depot(small_depot())
  pick_up(tab, 130, 80)
  point_at(tab, 50, 200)
  point_at(tab, 50, 250)
  expect tab.count(css(".blocked")) == 1
  tab.pointer_up()
  expect tab.is_visible("Post A would overlap Lane 1.") and tab.count(css(".blocked")) == 0
  expect saved_depot(tab).yard.pieces[2] == post(1, 50, 200, kw: 50)
}

test "Escape cancels a drag, and other keys wait for it" {
  tab = open_depot(small_depot())
  pick_up(tab, 130, 80)
  point_at(tab, 330, 50)
  tab.press("delete")
  tab.press("escape")
  drop_at(tab, 300, 50)
  expect saved_depot(tab) == small_depot() and tab.is_disabled("Undo")
  expect tab.count(css(".cable")) == 2
}

test "a lane is stretched by its corner" {
  tab = open_depot(small_depot())
  pick_up(tab, 50, 250)
  tab.pointer_up()
  expect tab.is_disabled("Undo")
  pick_up(tab, 300, 280)
  drop_at(tab, 350, 270)
  expect saved_depot(tab).yard.pieces[3] == lane(1, 0, 230, 350, 40)
}

test "a drag moves a piece as far when the plan is zoomed in" {
  tab = open_depot(small_depot())
  tab.click("Zoom in")
  pick_up(tab, 152, 150)
  drop_at(tab, 212, 140)
  expect saved_depot(tab).yard.pieces[1] == bay(2, 195, 90)
}

test "a finger drags a post, and the page still fits its phone" {
  tab = open_on_a_phone(small_depot())
  tab.finger_down(css("#yard"), 130.0, 80.0)
  tab.finger_move(css("#yard"), 200.0, 50.0)
  tab.finger_up()
  expect saved_depot(tab).yard.posts()[0].point() == Point { x: 200, y: 50 }
  expect not tab.overflows_horizontally(css("html"))
}

test "a press that resizes the yard doesn't go on to drag a piece on the rescaled plan" {
  tab = open_on_a_phone(small_depot())
  tab.type("Width", "80")
  tab.finger_down(css("#yard"), 130.0, 80.0)
  wait(1s)
  tab.finger_move(css("#yard"), 265.0, 50.0)
  tab.finger_up()
  yard = saved_depot(tab).yard
  expect yard.width == 800 and yard.pieces == small_depot().yard.pieces
}

test "a typed power is kept when the mouse goes straight on to drag that post, or a bay" {
  set_time_limit(2m)
  (x, y, expected) = each(
    (130, 80, [bay(2, 135, 100), post(1, 180, 60, kw: 76)]),
    (152, 150, [bay(2, 185, 80), post(1, 130, 80, kw: 76)]),
  )

  tab = open_depot(small_depot())
  tab.focus("Post A")
  tab.type("Power", "76")
  pick_up(tab, x, y)
  drop_at(tab, x + 50, y - 20)
  expect saved_depot(tab).yard.pieces[1..3] == expected
}

// The coordinates are pixels from the window's corner, however the page has scrolled.
fn point_on_screen(tab: BrowserTab, x: F64, y: F64) {
  app = tab.bounding_box(css(".app"))
  tab.point_at(css(".app"), x - app.x, y - app.y)
}

fn middle_of(tab: BrowserTab, target: Str) -> (F64, F64) {
  box = tab.bounding_box(target)
  (box.x + box.width / 2.0, box.y + box.height / 2.0)
}

fn scroll(tab: BrowserTab, pixels: F64) {
  tab.scroll_by(css("#yard"), 0.0, pixels)
  wait(1s)
}

// The focus is left in Post A's Power, which is below the bottom of the window.
fn riverside_after_typing(width: Int, height: Int) -> BrowserTab {
  tab = open_tab("/")
  tab.resize(width, height)
  tab.click("Post A")
  scroll(tab, 300.0)
  enter(tab, "Power", "160")
  scroll(tab, -2000.0)
  tab
}

test "in a short window, a click after typing only selects a post" {
  set_time_limit(2m)
  (width, height) = each((1280, 600), (1366, 657), (1366, 625))
  tab = riverside_after_typing(width, height)
  ground = tab.bounding_box(css("#ground"))
  (x, y) = middle_of(tab, "Post B")
  point_on_screen(tab, x, y)
  tab.pointer_down()
  point_on_screen(tab, x + 1.0, y)
  tab.pointer_up()
  expect tab.texts(css("#inspector h2")) == ["Post B"]
  expect (tab.value("From left"), tab.value("From top")) == ("26.0", "1.5")
  expect figures(tab)[..2] == ["15 of 18", "455 kWh"]
  expect tab.bounding_box(css("#ground")) == ground
  tab.click("Undo")
  expect saved_depot(tab) == Sample.riverside.depot()
}

test "in a short window, a drag after typing moves a post just as far as the mouse" {
  set_time_limit(2m)
  tab = riverside_after_typing(1280, 600)
  metre = tab.bounding_box(css("#ground")).width / 66.0
  (x, y) = middle_of(tab, "Post B")
  point_on_screen(tab, x, y)
  tab.pointer_down()
  point_on_screen(tab, x + 2.0 * metre, y)
  tab.pointer_up()
  expect saved_depot(tab).yard.posts()[1].point() == Point { x: 280, y: 15 }
}

// In the largest yard, one pixel can be more than a step of the grid.
fn vast_depot() -> Depot {
  var yard = Yard(1500, 1500)
  for piece in [bay(1, 300, 300), post(1, 700, 300), lane(1, 300, 700, 400, 100)] {
    yard.put(piece)
  }

  depot_of(yard, [])
}

test "no click or tap that slips a little moves a piece, or stretches a lane" {
  set_time_limit(2m)
  by_finger = each(true, false)
  slips = if by_finger { [(1.0, 0.0), (-5.0, 5.0)] } else { [(0.0, 1.0), (-3.0, 2.0)] }
  tab = open_on_a_phone(vast_depot())
  for target in ["Bay 1", "Post A", "Lane 1", css(".corner")] {
    for (dx, dy) in slips {
      (x, y) = middle_of(tab, target)
      if by_finger {
        app = tab.bounding_box(css(".app"))
        tab.finger_down(css(".app"), x - app.x, y - app.y)
        tab.finger_move(css(".app"), x + dx - app.x, y + dy - app.y)
        tab.finger_up()
      } else {
        point_on_screen(tab, x, y)
        tab.pointer_down()
        point_on_screen(tab, x + dx, y + dy)
        tab.pointer_up()
      }

      expect saved_depot(tab) == vast_depot()
      wait(1s)
    }
  }

  expect tab.texts(css("#inspector h2")) == ["Lane 1"] and tab.is_disabled("Undo")
}

// The ways that the plan can move under a pointer that stays still.
type Upset = scroll | zoom | widen

fn upset(tab: BrowserTab, how: Upset) {
  match how {
    :scroll => tab.scroll_by("Post A", 0.0, 60.0)
    :zoom => tab.press_in("Plan of the yard", "+")
    :widen => tab.resize(1500, 600)
  }

  wait(1s)
}

test "however the plan moves under the pointer, a piece goes just as far as the pointer does" {
  set_time_limit(3m)
  (how, metres_before, metres_after) = (each(Upset.all), each(0, 2), each(0, 3))
  tab = open_depot(depot_of(yard_of([post(1, 130, 80)]), []))
  tab.resize(1280, 600)
  before = tab.bounding_box(css("#ground"))
  var (x, y) = middle_of(tab, "Post A")
  point_on_screen(tab, x, y)
  tab.pointer_down()
  x += F64(metres_before) * before.width / 40.0
  point_on_screen(tab, x, y)

  upset(tab, how)
  after = tab.bounding_box(css("#ground"))
  expect after != before
  point_on_screen(tab, x + F64(metres_after) * after.width / 40.0 + 0.5, y)
  tab.pointer_up()
  expect saved_depot(tab).yard.pieces == [post(1, 130 + 10 * (metres_before + metres_after), 80)]
}

test "a click doesn't put back a piece that another tab has just moved or removed" {
  tab = open_depot(small_depot())
  tab.hover("Post A")
  tab.pointer_down()
  var changed = small_depot()
  piece = changed.yard.pieces[2]
  if each(true, false) {
    changed.yard.put(moved(piece, 50, 0))
  } else {
    changed.remove_piece(piece)
  }

  tab.store(:unsent, "depot", json.encode(changed))
  tab.pointer_up()
  expect saved_depot(tab) == changed
}
