import test_tabs { BrowserTab, css, wait }
import ./testing/builders { bay, post }
import ./testing/tabs {
  drop_at, enter, open_depot, open_on_a_phone, pick_up, saved_depot, small_depot,
}

with test_tabs

// The wait keeps two taps from counting as a double tap.
fn tap_at(tab: BrowserTab, x: Int, y: Int) {
  tab.finger_down(css("#yard"), F64(x), F64(y))
  tab.finger_up()
  wait(1s)
}

test "a post keeps the power that was typed when a finger taps the ground" {
  tab = open_on_a_phone(small_depot())
  tap_at(tab, 130, 80)
  tab.type("Power", "76")
  tap_at(tab, 350, 50)
  expect saved_depot(tab).yard.posts()[0].charger.rated_kw == 76
}

fn click_at(tab: BrowserTab, x: Int, y: Int) {
  pick_up(tab, x, y)
  tab.pointer_up()
  wait(1s)
}

// For the yard and each kind of piece: its name, a spot on it, and one of its fields with an entry.
const entries = [
  ("The yard", 350, 50, "Width", "41"),
  ("Bay 2", 152, 150, "From left", "14"),
  ("Post A", 130, 80, "Cable length", "9"),
  ("Lane 1", 50, 250, "Depth", "6"),
]

test "leaving an entry by a press anywhere on the plan does what Enter would have" {
  set_time_limit(3m)
  (_, x, y, label, entry) = each(entries)
  by_finger = each(true, false)
  tab = open_on_a_phone(small_depot())
  tap_at(tab, x, y)
  enter(tab, label, entry)
  entered = saved_depot(tab)
  expect entered != small_depot()

  for (name, next_x, next_y, _, _) in entries {
    tab.click("Undo")
    tap_at(tab, x, y)
    tab.type(label, entry)
    if by_finger { tap_at(tab, next_x, next_y) } else { click_at(tab, next_x, next_y) }
    expect tab.texts(css("#inspector h2")) == [name]
    expect saved_depot(tab) == entered
    if name != "The yard" { expect tab.is_focused(name) }
  }
}

test "a press that resizes the yard doesn't go on to drag a piece on the rescaled plan" {
  tab = open_on_a_phone(small_depot())
  tab.type("Width", "80")
  tab.finger_down(css("#yard"), 130.0, 80.0)
  wait(1s)
  tab.finger_move(css("#yard"), 265.0, 50.0)
  tab.finger_up()
  yard = saved_depot(tab).yard
  expect yard.width == 800 and yard.pieces == small_depot().yard.pieces
}

test "a typed power is kept when the mouse goes straight on to drag that post, or a bay" {
  set_time_limit(2m)
  (x, y, expected) = each(
    (130, 80, [bay(2, 135, 100), post(1, 180, 60, kw: 76)]),
    (152, 150, [bay(2, 185, 80), post(1, 130, 80, kw: 76)]),
  )

  tab = open_depot(small_depot())
  tab.focus("Post A")
  tab.type("Power", "76")
  pick_up(tab, x, y)
  drop_at(tab, x + 50, y - 20)
  expect saved_depot(tab).yard.pieces[1..3] == expected
}
