// What the page says to a figure that it can't take.
import test_tabs { BrowserTab, css, open_tab }
import ./pages { saved_depot }

with test_tabs

const power_rule = "Power must be a whole number from 1 to 1,000 kW."

// Returns all that the page says to the entry, in its own toasts or in Stet's notice.
fn answer_to(tab: BrowserTab, label: Str, entry: Str) -> List<Text> {
  tab.type(label, entry)
  tab.press("enter")
  said = tab.texts(css(".toast, #notices")).filter(text => not text.is_empty())
  if tab.count(css(".toast")) > 0 { tab.click(css(".toast button")) }
  said.map(text => text.replace(" ×", ""))
}

test "a refused power or cable length says what would do, and changes nothing" {
  set_time_limit(2m)
  tab = open_tab("/")
  tab.focus("Post A")
  for entry in ["1200", "0", "62.5", "abc"] {
    expect answer_to(tab, "Power", entry) == [power_rule] and tab.value("Power") == "150"
  }

  expect answer_to(tab, "Cable length", "7.25")
    == ["Cable length must be from 2 m to 20 m, in steps of 0.1 m."]
  expect tab.value("Cable length") == "11.0" and tab.is_disabled("Undo")

  expect answer_to(tab, "Power", "1000") == [] and answer_to(tab, "Cable length", "7.2") == []
  charger = saved_depot(tab).yard.posts()[0].charger
  expect charger.rated_kw == 1000 and charger.cable_length == 72
}
