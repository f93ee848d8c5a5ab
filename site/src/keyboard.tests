import test_tabs { css }
import ./pages { open_depot, saved_depot, small_depot }
import ./rules/helpers { lane }

with test_tabs

test "a lane is widened with the keys alone" {
  tab = open_depot(small_depot())
  tab.focus("Lane 1")
  tab.press("enter")
  expect tab.is_focused("Width") and tab.texts(css("#inspector h2")) == ["Lane 1"]
  tab.type("Width", "35")
  tab.press("enter")
  expect saved_depot(tab).yard.pieces[3] == lane(1, 0, 230, 350, 50)
}
