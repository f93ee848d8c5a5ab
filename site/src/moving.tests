import test_tabs { css, open_tab }
import ./testing/builders { bay, lane, post }
import ./testing/tabs { drop_at, open_depot, pick_up, point_at, saved_depot, small_depot }

with test_tabs

test "cables follow a post as it's dragged, and the drag is one step to undo" {
  tab = open_depot(small_depot())
  expect tab.attribute(css("[data-cable=Early] .wire"), "d") == "M130 80L117 103L117 105"
  pick_up(tab, 130, 80)
  point_at(tab, 120, 70)
  expect tab.attribute(css("[data-cable=Early] .wire"), "d") == "M120 70L117 103L117 105"
  drop_at(tab, 330, 50)
  expect tab.count(css(".cable")) == 0 and tab.is_visible("2 buses leave short")
  expect saved_depot(tab).yard.pieces[2] == post(1, 330, 50, kw: 50)

  tab.click("Undo")
  expect saved_depot(tab) == small_depot() and tab.is_disabled("Undo")
  tab.click("Redo")
  tab.reload()
  expect tab.is_visible("2 buses leave short")
}

test "a piece that's dropped where it doesn't fit stays at the last place that it did" {
  tab = open_depot(small_depot())
  pick_up(tab, 130, 80)
  point_at(tab, 50, 200)
  point_at(tab, 50, 250)
  expect tab.count(css(".blocked")) == 1
  tab.pointer_up()
  expect tab.is_visible("Post A would overlap Lane 1.") and tab.count(css(".blocked")) == 0
  expect saved_depot(tab).yard.pieces[2] == post(1, 50, 200, kw: 50)
}

test "Escape cancels a drag, and other keys wait for it" {
  tab = open_depot(small_depot())
  pick_up(tab, 130, 80)
  point_at(tab, 330, 50)
  tab.press("delete")
  tab.press("escape")
  drop_at(tab, 300, 50)
  expect saved_depot(tab) == small_depot() and tab.is_disabled("Undo")
  expect tab.count(css(".cable")) == 2
}

test "a lane is stretched by its corner" {
  tab = open_depot(small_depot())
  pick_up(tab, 50, 250)
  tab.pointer_up()
  expect tab.is_disabled("Undo")
  pick_up(tab, 300, 280)
  drop_at(tab, 350, 270)
  expect saved_depot(tab).yard.pieces[3] == lane(1, 0, 230, 350, 40)
}

test "a drag moves a piece as far when the plan is zoomed in" {
  tab = open_depot(small_depot())
  tab.click("Zoom in")
  pick_up(tab, 152, 150)
  drop_at(tab, 212, 140)
  expect saved_depot(tab).yard.pieces[1] == bay(2, 195, 90)
}

test "the keys move, turn and remove a piece" {
  tab = open_depot(small_depot())
  tab.focus("Bay 2")
  tab.press("left")
  expect tab.is_visible("Bay 2 would overlap Bay 1.")
  for key in ["shift+right", "shift+right", "right", "up", "r"] { tab.press(key) }
  expect saved_depot(tab).yard.pieces[1] == bay(2, 135, 140, heading: :east)
  tab.press("delete")
  expect tab.is_visible("No free bay takes it.") and tab.count(css(".bus")) == 1
}

test "a change in another tab can't be erased by Undo" {
  tab = open_depot(small_depot())
  tab.press_in("Post A", "up")
  open_tab("/").press_in("Post A", "left")
  expect tab.is_disabled("Undo")
  expect saved_depot(tab).yard.pieces[2] == post(1, 125, 75, kw: 50)
}
