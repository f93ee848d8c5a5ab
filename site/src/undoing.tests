import test_tabs
import ./pages { open_depot, saved_depot, small_depot }

with test_tabs

test "a removed bay comes back, though a post has been nudged 200 times since" {
  set_time_limit(2m)
  tab = open_depot(small_depot())
  tab.press_in("Bay 2", "delete")
  tab.focus("Post A")
  for i in 0..200 {
    tab.press(if i % 2 == 0 { "up" } else { "down" })
  }

  for _ in 0..=200 { tab.press("ctrl+z") }
  expect saved_depot(tab) == small_depot()
}
