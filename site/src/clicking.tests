// A piece moves only as far as the pointer drags it across the screen.
import test_tabs { BrowserTab, css, open_tab, wait }
import ./pages { figures, saved_depot }
import ./rules/geometry { Point }
import ./rules/samples { Sample }

with test_tabs

// The coordinates are pixels from the window's corner, however the page has scrolled.
fn point_on_screen(tab: BrowserTab, x: F64, y: F64) {
  app = tab.bounding_box(css(".app"))
  tab.point_at(css(".app"), x - app.x, y - app.y)
}

fn middle_of(tab: BrowserTab, target: Str) -> (F64, F64) {
  box = tab.bounding_box(target)
  (box.x + box.width / 2.0, box.y + box.height / 2.0)
}

fn scroll(tab: BrowserTab, pixels: F64) {
  tab.scroll_by(css("#yard"), 0.0, pixels)
  wait(1s)
}

// The focus is left in Post A's Power, which is below the bottom of the window.
fn riverside_after_typing(width: Int, height: Int) -> BrowserTab {
  tab = open_tab("/")
  tab.resize(width, height)
  tab.click("Post A")
  scroll(tab, 300.0)
  tab.type("Power", "160")
  tab.press("enter")
  scroll(tab, -2000.0)
  tab
}

test "in a short window, a click after typing only selects a post" {
  set_time_limit(2m)
  (width, height) = each((1280, 600), (1366, 657), (1366, 625))
  tab = riverside_after_typing(width, height)
  ground = tab.bounding_box(css("#ground"))
  (x, y) = middle_of(tab, "Post B")
  point_on_screen(tab, x, y)
  tab.pointer_down()
  point_on_screen(tab, x + 1.0, y)
  tab.pointer_up()
  expect tab.texts(css("#inspector h2")) == ["Post B"]
  expect (tab.value("From left"), tab.value("From top")) == ("26.0", "1.5")
  expect figures(tab)[..2] == ["15 of 18", "455 kWh"]
  expect tab.bounding_box(css("#ground")) == ground
  tab.click("Undo")
  expect saved_depot(tab) == Sample.riverside.depot()
}

test "in a short window, a drag after typing moves a post just as far as the mouse" {
  set_time_limit(2m)
  tab = riverside_after_typing(1280, 600)
  metre = tab.bounding_box(css("#ground")).width / 66.0
  (x, y) = middle_of(tab, "Post B")
  point_on_screen(tab, x, y)
  tab.pointer_down()
  point_on_screen(tab, x + 2.0 * metre, y)
  tab.pointer_up()
  expect saved_depot(tab).yard.posts()[1].point() == Point { x: 280, y: 15 }
}
