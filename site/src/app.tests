// The page as a whole. Each part of it has a file of tests beside this one.
import test_tabs { css, open_tab }
import ./testing/tabs { open_depot, open_on_a_phone, small_depot }

with test_tabs

test "the first screen shows Riverside, and who leaves short there" {
  tab = open_tab("/")
  expect tab.texts(css("#verdict")) == ["3 buses leave short"]
  expect tab.texts(css("#short-buses strong")) == ["903", "431", "432"]
  expect tab.count(css(".bus")) == 18 and tab.count(css(".bus.short")) == 3
  expect tab.count(css(".cable")) == 16
}

test "the help opens and closes" {
  tab = open_tab("/")
  tab.click("How it works")
  expect tab.is_visible("Duplicate the selected piece")
  tab.click("Close")
  expect not tab.is_visible("Duplicate the selected piece")
}

test "the page fits a phone" {
  tab = open_on_a_phone(small_depot())
  tab.focus("Post A")
  expect not tab.overflows_horizontally(css("html"))
  tab.click("Buses (2)")
  expect not tab.overflows_horizontally(css("html"))
}

test "the plan stays still while the findings beside it change" {
  tab = open_tab("/")
  before = tab.bounding_box(css("#ground"))
  for name in ["Post A", "Post B", "Post C"] { tab.press_in(name, "backspace") }
  expect tab.count(css("#short-buses li")) > 8 and tab.bounding_box(css("#ground")) == before
}

test "no run of clicks and keys breaks the page" {
  set_time_limit(3m)
  tab = open_depot(small_depot())
  tab.run_random_steps(150)
}
