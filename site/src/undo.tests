// How far back Undo goes.
import random
import test_tabs { css, open_tab }
import ./testing/builders { post }
import ./testing/tabs { open_depot, saved_depot, small_depot }

with test_tabs

test "a removed bay comes back, though a post has been nudged 200 times since" {
  set_time_limit(2m)
  tab = open_depot(small_depot())
  tab.press_in("Bay 2", "delete")
  tab.focus("Post A")
  for i in 0..200 {
    tab.press(if i % 2 == 0 { "up" } else { "down" })
  }

  for _ in 0..=200 { tab.press("ctrl+z") }
  expect saved_depot(tab) == small_depot()
}

// The run is longer than the 1,000 steps that a history keeps by default.
test "a long run of mixed changes is undone a step at a time, back to its start" {
  set_time_limit(5m)
  tab = open_depot(small_depot())
  var rng = random.new(1)
  var earlier = [small_depot()].list()
  while earlier.size <= 1010 {
    pieces = earlier[earlier.size - 1].yard.pieces
    keys = ["left", "right", "up", "down", "r", if pieces.size > 4 { "delete" } else { "d" }]
    if rng.below(10) == 0 {
      tab.press_in(css("[role=switch]"), "space")
    } else {
      tab.press_in(pieces[rng.below(pieces.size)].name(), keys[rng.below(keys.size)])
    }

    depot = saved_depot(tab)
    if earlier.last() != some(depot) { earlier.push(depot) }
  }

  for depot in earlier.reversed() {
    expect saved_depot(tab) == depot
    tab.press("ctrl+z")
  }

  expect tab.is_disabled("Undo")
}

test "a change in another tab can't be erased by Undo" {
  tab = open_depot(small_depot())
  tab.press_in("Post A", "up")
  open_tab("/").press_in("Post A", "left")
  expect tab.is_disabled("Undo")
  expect saved_depot(tab).yard.pieces[2] == post(1, 125, 75, kw: 50)
}
