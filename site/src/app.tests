import test_tabs { css, open_tab }

with test_tabs

test "the first screen shows Riverside, and who leaves short there" {
  tab = open_tab("/")
  expect tab.texts(css("#verdict")) == ["3 buses leave short"]
  expect tab.texts(css("#short-buses strong")) == ["903", "431", "432"]
  expect tab.count(css(".bus")) == 18 and tab.count(css(".bus.short")) == 3
  expect tab.count(css(".cable")) == 16
}

test "the help opens and closes" {
  tab = open_tab("/")
  tab.click("How it works")
  expect tab.is_visible("Duplicate the selected piece")
  tab.click("Close")
  expect not tab.is_visible("Duplicate the selected piece")
}
