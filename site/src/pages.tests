// What the page's tests share.
import json
import test_tabs { BrowserTab, TabStorageArea, css, open_blank_tab }
import ./rules/depot { Depot }
import ./rules/limits { Limits }
import ./rules/samples { Sample }
import ./rules/sharing { Sharing }
import ./testing/builders { bay, bus, depot_of, lane, post, yard_of }

// Post A gives 50 kW through two 8 m cables, and reaches both noses. Each bus gets 25 kW until
// Early leaves at 02:00, 50 kWh short. Late then gets 50 kW, and is full at 04:00.
pub fn small_depot() -> Depot {
  pieces = [bay(1, 100, 100), bay(2, 135, 100), post(1, 130, 80, kw: 50), lane(1, 0, 230, 300, 50)]
  depot_of(yard_of(pieces), [bus("Early", 22, 2, 150), bus("Late", 22, 6, 200)])
}

pub fn open_depot(depot: Depot) -> BrowserTab {
  tab = open_blank_tab()
  visit_with(tab, json.encode(depot))
  tab
}

pub fn open_sample(
  sample: Sample,
  limits: Limits = Limits {},
  sharing: Sharing = :evenly,
) -> BrowserTab {
  var depot = Depot { ..sample.depot(), limits }
  depot.policy.sharing = sharing
  open_depot(depot)
}

// The buses that are ready, the energy that's missing and the peak draw.
pub fn figures(tab: BrowserTab) -> List<Text> { tab.texts(css("#figures dd")) }

pub fn open_on_a_phone(depot: Depot) -> BrowserTab {
  tab = open_blank_tab()
  tab.add_touch_screen()
  tab.resize(390, 800)
  visit_with(tab, json.encode(depot))
  tab
}

// A test can't write to `:unsent` until the page has been visited once.
pub fn visit_with(tab: BrowserTab, saved: Str, area: TabStorageArea = :unsent) {
  tab.visit("/")
  tab.store(area, "depot", saved)
  tab.reload()
}

pub fn open_file(tab: BrowserTab, name: Str, contents: [u8]) {
  tab.add_file(name, "text/plain", contents)
  tab.type(css("input[type=file]"), name)
}

pub fn saved_depot(tab: BrowserTab) -> Depot {
  json.try_decode<Depot>(tab.stored(:unsent, "depot") else "") else panic("nothing is saved")
}

// The coordinates are the yard's.
pub fn point_at(tab: BrowserTab, x: Int, y: Int) { tab.point_at(css("#yard"), F64(x), F64(y)) }

pub fn pick_up(tab: BrowserTab, x: Int, y: Int) {
  point_at(tab, x, y)
  tab.pointer_down()
}

pub fn drop_at(tab: BrowserTab, x: Int, y: Int) {
  point_at(tab, x, y)
  tab.pointer_up()
}
