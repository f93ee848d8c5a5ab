// What the page's tests share.
import json
import test_tabs { BrowserTab, css, open_blank_tab }
import ./rules/depot { Depot }
import ./rules/helpers { bay, bus, depot_of, lane, post, yard_of }

// Post A gives 50 kW through two 8 m cables, and reaches both noses. Each bus gets 25 kW until
// Early leaves at 02:00, 50 kWh short. Late then gets 50 kW, and is full at 04:00.
pub fn small_depot() -> Depot {
  pieces = [bay(1, 100, 100), bay(2, 135, 100), post(1, 130, 80, kw: 50), lane(1, 0, 230, 300, 50)]
  depot_of(yard_of(pieces), [bus("Early", 22, 2, 150), bus("Late", 22, 6, 200)])
}

pub fn open_depot(depot: Depot) -> BrowserTab {
  tab = open_blank_tab()
  tab.store(:local, "depot", json.encode(depot))
  tab.visit("/")
  tab
}

pub fn open_on_a_phone(depot: Depot) -> BrowserTab {
  tab = open_blank_tab()
  tab.add_touch_screen()
  tab.resize(390, 800)
  tab.store(:local, "depot", json.encode(depot))
  tab.visit("/")
  tab
}

pub fn saved_depot(tab: BrowserTab) -> Depot {
  json.try_decode<Depot>(tab.stored(:local, "depot") else "") else panic("nothing is saved")
}

// The coordinates are the yard's.
pub fn point_at(tab: BrowserTab, x: Int, y: Int) { tab.point_at(css("#yard"), F64(x), F64(y)) }

pub fn pick_up(tab: BrowserTab, x: Int, y: Int) {
  point_at(tab, x, y)
  tab.pointer_down()
}

pub fn drop_at(tab: BrowserTab, x: Int, y: Int) {
  point_at(tab, x, y)
  tab.pointer_up()
}
