// Ways to open, drive and read the page, which its tests share.
import json
import test_tabs { BrowserTab, TabStorageArea, css, open_blank_tab, wait }
import ../rules/depot { Depot }
import ../rules/limits { Limits }
import ../rules/samples { Sample }
import ../rules/sharing { Sharing }
import ./builders { bay, bus, depot_of, lane, post, yard_of }

// Post A gives 50 kW through two 8 m cables, and reaches both noses. Each bus gets 25 kW until
// Early leaves at 02:00, 50 kWh short. Late then gets 50 kW, and is full at 04:00.
pub fn small_depot() -> Depot {
  pieces = [bay(1, 100, 100), bay(2, 135, 100), post(1, 130, 80, kw: 50), lane(1, 0, 230, 300, 50)]
  depot_of(yard_of(pieces), [bus("Early", 22, 2, 150), bus("Late", 22, 6, 200)])
}

pub fn open_depot(depot: Depot) -> BrowserTab {
  tab = open_blank_tab()
  visit_with(tab, json.encode(depot))
  tab
}

pub fn open_sample(
  sample: Sample,
  limits: Limits = Limits {},
  sharing: Sharing = :evenly,
) -> BrowserTab {
  var depot = Depot { ..sample.depot(), limits }
  depot.policy.sharing = sharing
  open_depot(depot)
}

pub fn open_on_a_phone(depot: Depot) -> BrowserTab {
  tab = open_blank_tab()
  tab.add_touch_screen()
  tab.resize(390, 800)
  visit_with(tab, json.encode(depot))
  tab
}

// A test can't write to `:unsent` until the page has been visited once.
pub fn visit_with(tab: BrowserTab, saved: Str, area: TabStorageArea = :unsent) {
  tab.visit("/")
  tab.store(area, "depot", saved)
  tab.reload()
}

pub fn open_file(tab: BrowserTab, name: Str, contents: [u8]) {
  tab.add_file(name, "text/plain", contents)
  tab.type(css("input[type=file]"), name)
}

pub fn saved_depot(tab: BrowserTab) -> Depot {
  json.try_decode<Depot>(tab.stored(:unsent, "depot") else "") else panic("nothing is saved")
}

// The coordinates are the yard's.
pub fn point_at(tab: BrowserTab, x: Int, y: Int) { tab.point_at(css("#yard"), F64(x), F64(y)) }

pub fn pick_up(tab: BrowserTab, x: Int, y: Int) {
  point_at(tab, x, y)
  tab.pointer_down()
}

pub fn drop_at(tab: BrowserTab, x: Int, y: Int) {
  point_at(tab, x, y)
  tab.pointer_up()
}

// Types into a field, and presses Enter.
pub fn enter(tab: BrowserTab, label: Str, entry: Str) {
  tab.type(label, entry)
  tab.press("enter")
}

pub fn show_the_table(tab: BrowserTab) { tab.click(css("[role=tab]", showing: "Buses")) }

// Saves one field of a bus's form. The table has to be showing.
pub fn edit_bus(tab: BrowserTab, name: Str, label: Str, entry: Str) {
  tab.click("Edit {name}")
  tab.type(label, entry)
  tab.click("Save")
}

pub fn start_from(tab: BrowserTab, label: Str) {
  tab.click("Start from")
  tab.click(label)
}

// The buses that are ready, the energy that's missing and the peak draw.
pub fn figures(tab: BrowserTab) -> List<Text> { tab.texts(css("#figures dd")) }

// Each short bus's name, what it lacks and why.
pub fn findings(tab: BrowserTab) -> List<Text> {
  tab.texts(css("#short-buses :is(strong, b, small)")).chunks(3).map(parts => parts.join(" | "))
}

// The warning that the matching may not be the best.
pub const doubt = "Not every matching was tried. One may do better."

// This is empty while there's none.
pub fn least_supply_in(tab: BrowserTab) -> List<Text> { tab.texts(css("#least-supply b")) }

// Waits for the advice, and returns what it says.
pub fn advice(tab: BrowserTab) -> Text {
  wait(1s)
  tab.texts(css("#next-post .answer p")).join("")
}

// The numbers that the open form has as its Bay and Post. "Any" is empty.
pub fn chosen_in_form(tab: BrowserTab) -> (Text, Text) { (tab.value("Bay"), tab.value("Post")) }
