import test_tabs { BrowserTab, css, wait }
import ./pages { open_on_a_phone, saved_depot, small_depot }

with test_tabs

// The wait keeps two taps from counting as a double tap.
fn tap_at(tab: BrowserTab, x: Int, y: Int) {
  tab.finger_down(css("#yard"), F64(x), F64(y))
  tab.finger_up()
  wait(1s)
}

test "a post keeps the power that was typed when a finger taps the ground" {
  tab = open_on_a_phone(small_depot())
  tap_at(tab, 130, 80)
  tab.type("Power", "76")
  tap_at(tab, 350, 50)
  expect saved_depot(tab).yard.posts()[0].charger.rated_kw == 76
}
