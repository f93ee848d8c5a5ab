// These page tests only pass with the bugs that ../refusing.sh plants, so they aren't a .tests file.
import test_tabs { BrowserTab, css, role, wait }
import ./testing/builders { bay, bus, depot_of, lane, post, yard_of }
import ./testing/tabs { open_depot }

with test_tabs

fn expect_refusal(tab: BrowserTab) {
  expect tab.has_text(role(:alert), "broke a rule, so it isn't shown")
  expect tab.count(css(".bus, .cable, .meter, #verdict, #timeline, #next-post")) == 0
}

test "a cable across a lane is never shown, and Undo brings the last plan back" {
  yard = yard_of([bay(1, 100, 100), post(1, 115, 60), lane(1, 120, 70, 200, 20)])
  tab = open_depot(depot_of(yard, [bus("a", 22, 5, 100)]))
  expect tab.texts(css("#verdict")) == ["Every bus is ready"]
  expect tab.count(css(".bus, .cable, #timeline")) == 3

  tab.press_in("Lane 1", "shift+left")
  expect_refusal(tab)
  tab.click("Undo")
  expect tab.texts(css("#verdict")) == ["Every bus is ready"] and tab.count(role(:alert)) == 0
}

test "a long bus in a short bay is never shown, even when the page first opens" {
  long = bus("a", 22, 5, 100, body: :articulated)
  tab = open_depot(depot_of(yard_of([bay(1, 100, 100), post(1, 115, 60)]), [long]))
  expect_refusal(tab)
  tab.focus("Post A")
  expect_refusal(tab)
}

// Lanes hem the bay in, so any new post is across one.
test "no post is suggested whose cable would cross a lane" {
  lanes = [
    lane(1, 80, 80, 75, 20),
    lane(2, 80, 230, 75, 20),
    lane(3, 80, 80, 20, 170),
    lane(4, 135, 80, 20, 170),
  ]
  tab = open_depot(depot_of(yard_of([bay(1, 100, 100)] + lanes), [bus("a", 22, 5, 100)]))
  wait(1s)
  expect tab.has_text(role(:alert), "broke a rule, so none is suggested")
  expect tab.count(css("#marker, .shade, #next-post .answer button")) == 0
}
