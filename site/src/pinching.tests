// Two fingers zoom the plan, and change nothing in the depot.
import test_tabs { BrowserTab, css }
import ./pages { figures, open_on_a_phone, saved_depot }
import ./rules/samples { Sample }

with test_tabs

fn zoom_of(tab: BrowserTab) -> F64 {
  tab.bounding_box(css("#yard")).width / tab.bounding_box(css("#yard-frame")).width
}

// Post A, Bay 3 and Lane 1.
const pieces_of_riverside = [(100.0, 15.0), (120.0, 100.0), (100.0, 190.0)]

test "a pinch that starts on a piece zooms Riverside, even if that piece has been dragged" {
  set_time_limit(3m)
  ((x, y), dragged) = (each(pieces_of_riverside), each(0.0, 20.0))
  tab = open_on_a_phone(Sample.riverside.depot())
  tab.finger_down(css("#yard"), x, y)
  tab.finger_move(css("#yard"), x + dragged, y)
  tab.finger_down(css("#yard"), 350.0, 20.0, finger: 2)
  tab.finger_move(css("#yard"), x - 70.0, y)
  tab.finger_move(css("#yard"), 500.0, 20.0, finger: 2)
  tab.finger_up()
  tab.finger_up(finger: 2)
  expect saved_depot(tab) == Sample.riverside.depot() and tab.is_disabled("Undo")
  expect figures(tab)[2] == "750 kW"
  expect zoom_of(tab) > 1.3
}
