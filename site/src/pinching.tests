// Two fingers zoom the plan, and change nothing in the depot.
import test_tabs { BrowserTab, css, wait }
import ./rules/samples { Sample }
import ./testing/builders { post }
import ./testing/tabs { figures, open_on_a_phone, saved_depot, small_depot }

with test_tabs

fn zoom_of(tab: BrowserTab) -> F64 {
  tab.bounding_box(css("#yard")).width / tab.bounding_box(css("#yard-frame")).width
}

// Post A, Bay 3 and Lane 1.
const pieces_of_riverside = [(100.0, 15.0), (120.0, 100.0), (100.0, 190.0)]

test "a pinch that starts on a piece zooms Riverside, even if that piece has been dragged" {
  set_time_limit(3m)
  ((x, y), dragged) = (each(pieces_of_riverside), each(0.0, 20.0))
  tab = open_on_a_phone(Sample.riverside.depot())
  tab.finger_down(css("#yard"), x, y)
  tab.finger_move(css("#yard"), x + dragged, y)
  if tab.texts(css("#inspector h2")) == ["Post A"] {
    expect tab.value("From left") == ((x + dragged) / 10.0).to_fixed(1)
  }

  tab.finger_down(css("#yard"), 350.0, 20.0, finger: 2)
  tab.finger_move(css("#yard"), x - 70.0, y)
  tab.finger_move(css("#yard"), 500.0, 20.0, finger: 2)
  tab.finger_up()
  tab.finger_up(finger: 2)
  expect saved_depot(tab) == Sample.riverside.depot() and tab.is_disabled("Undo")
  expect figures(tab)[2] == "750 kW"
  expect zoom_of(tab) > 1.3
}

// All that a finger can land on. The last is the frame's margin, beside the drawing.
const landings = [
  "Post A", "Bay 2", "Lane 1", css(".corner"), css("#marker rect"), "ground", "margin",
]

// In pixels from the corner of the page.
fn spot_on(tab: BrowserTab, landing: Str) -> (F64, F64) {
  (target, across, down) = match landing {
    "ground" => (css("#ground"), 0.9, 0.1)
    "margin" => (css("#yard-frame"), 0.5, 0.02)
    else => (landing, 0.5, 0.5)
  }

  (box, app) = (tab.bounding_box(target), tab.bounding_box(css(".app")))
  (box.x + box.width * across - app.x, box.y + box.height * down - app.y)
}

// Its yard is wide enough to leave a margin, and the lane is selected, so that its corner shows.
fn ready_to_pinch() -> BrowserTab {
  var depot = small_depot()
  depot.yard.resize(600, 300)
  tab = open_on_a_phone(depot)
  tab.focus("Lane 1")
  wait(1s)
  tab
}

// Each finger goes away from the other, until they're half as far apart again.
fn spread(tab: BrowserTab, a: (F64, F64), b: (F64, F64)) {
  (dx, dy) = ((b.0 - a.0) / 4.0, (b.1 - a.1) / 4.0)
  tab.finger_down(css(".app"), a.0, a.1)
  tab.finger_down(css(".app"), b.0, b.1, finger: 2)
  tab.finger_move(css(".app"), a.0 - dx, a.1 - dy)
  tab.finger_move(css(".app"), b.0 + dx, b.1 + dy, finger: 2)
}

test "wherever on the plan its fingers land, a pinch zooms as far as they spread, and saves nothing" {
  set_time_limit(3m)
  first = each(landings)
  tab = ready_to_pinch()
  depot = saved_depot(tab)
  for second in landings.filter(it => it != first) {
    spread(tab, spot_on(tab, first), spot_on(tab, second))
    tab.finger_up()
    tab.finger_up(finger: 2)
    expect saved_depot(tab) == depot
    expect (zoom_of(tab) - 1.5).abs() < 0.02
    tab.press_in("Plan of the yard", "0")
    tab.focus("Lane 1")
    wait(1s)
  }
}

test "the finger that's left after a pinch drags nothing, and the next one does" {
  set_time_limit(2m)
  (lifted, left) = each((1, 2), (2, 1))
  tab = ready_to_pinch()
  spread(tab, spot_on(tab, "Post A"), spot_on(tab, "Bay 2"))
  tab.finger_up(finger: lifted)
  tab.finger_move(css("#yard"), 250.0, 100.0, finger: left)
  tab.finger_up(finger: left)
  expect tab.is_disabled("Undo")

  tab.press_in("Plan of the yard", "0")
  wait(1s)
  tab.finger_down(css("#yard"), 130.0, 80.0)
  tab.finger_move(css("#yard"), 200.0, 50.0)
  tab.finger_up()
  expect saved_depot(tab).yard.pieces[2] == post(1, 200, 50, kw: 50)
  expect (zoom_of(tab) - 1.0).abs() < 0.02
}

test "a pinch that has one finger off the plan moves no piece" {
  set_time_limit(2m)
  tab = ready_to_pinch()
  (on, off) = (spot_on(tab, "Post A"), spot_on(tab, css("#inspector h2")))
  if each(true, false) { spread(tab, on, off) } else { spread(tab, off, on) }
  tab.finger_up()
  tab.finger_up(finger: 2)
  expect tab.is_disabled("Undo")
}
