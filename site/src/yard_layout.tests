// Adding pieces to the yard, and changing their figures.
import test_tabs { css }
import ./testing/builders { bay, bus, depot_of, lane, post, yard_of }
import ./testing/tabs { enter, figures, open_depot, saved_depot, small_depot }

with test_tabs

test "a yard is laid out from nothing" {
  tab = open_depot(depot_of(yard_of([]), [bus("7", 22, 6, 200, socket: :front_left)]))
  expect tab.is_visible("No free bay takes it.")
  tab.click("Add bay")
  expect tab.is_focused("Bay 1")
  expect tab.is_visible("No cable reaches its front left socket in any bay that takes it.")
  tab.press("d")
  tab.click("Add post")
  expect saved_depot(tab).yard.pieces
    == [bay(1, 185, 85), bay(2, 220, 85), post(1, 185, 150, kw: 150)]
  expect tab.is_visible("Every bus is ready")
    and tab.is_visible("Serves 1 bus, and reaches the blue dots")

  // The plug is 0.3 m across from the post and 3.5 m along, and is itself 0.2 m long.
  tab.focus("Bay 1")
  expect tab.is_visible("7, on 3.8 m of cable from Post A")
}

test "a post's power, cables and their length each change the night" {
  tab = open_depot(small_depot())
  expect figures(tab) == ["1 of 2", "50 kWh", "50 kW"]
  tab.focus("Post A")
  enter(tab, "Power", "76")
  expect figures(tab) == ["2 of 2", "0 kWh", "76 kW"]

  enter(tab, "Power", "40")
  tab.type("Cables", "1")
  expect tab.texts(css("#short-buses small")) == ["It waits until 02:00 for a cable at Post A."]
  expect tab.texts(css("#short-buses b")) == ["40 kWh short"]

  enter(tab, "Cable length", "2.5")
  expect figures(tab) == ["0 of 2", "350 kWh", "0 kW"]
}

test "a lane that's typed into place cuts the cables off" {
  tab = open_depot(small_depot())
  tab.focus("Post A")
  for _ in 0..2 { tab.press("shift+up") }
  tab.focus("Lane 1")
  for (label, entry) in [("Depth", "2"), ("Width", "35"), ("From top", "6"), ("From left", "1.5")] {
    enter(tab, label, entry)
  }

  expect saved_depot(tab).yard.pieces[3] == lane(1, 15, 60, 350, 20)
  expect tab.count(css(".cable")) == 0
  tab.click("Remove")
  expect tab.count(css(".cable")) == 2
}

test "a full yard says that there's no room" {
  tab = open_depot(depot_of(yard_of([lane(1, 0, 100, 400, 100)]), []))
  tab.click("Add long bay")
  expect tab.is_visible("There's no room for that. Move something, or make the yard bigger.")
}

// From (130, 80), both noses are within 4 m. The two front sockets between the buses take 5.3 m,
// Bay 1's front left takes 6.5 m, and Bay 2's front right 7.3 m.
test "a selected post shows the sockets that it reaches" {
  tab = open_depot(small_depot())
  expect tab.count(css(".covered, .reached")) == 0
  tab.focus("Post A")
  expect tab.count(css(".covered")) == 1
  for (metres, sockets) in [("8", 6), ("7.2", 5), ("6.4", 4), ("5.2", 2)] {
    enter(tab, "Cable length", metres)
    expect tab.count(css(".reached")) == sockets
  }
}

test "the yard's width and depth are set apart" {
  tab = open_depot(small_depot())
  for (label, entry) in [("Depth", "45"), ("Width", "32.5")] { enter(tab, label, entry) }

  expect tab.attribute(css("#ground"), "width") == "325"
    and tab.attribute(css("#ground"), "height") == "450"
}

test "a cable may run through another post" {
  yard = yard_of([
    bay(1, 100, 100),
    post(1, 117, 60, kw: 150, cables: 1),
    post(2, 117, 80, kw: 150, cables: 1, length: 20),
  ])
  tab = open_depot(depot_of(yard, [bus("1", 22, 6, 200, intake: 100)]))
  expect tab.attribute(css(".cable .wire"), "d") == "M117 60L117 103L117 105"
  tab.focus("Bay 1")
  expect tab.is_visible("1, on 4.5 m of cable from Post A")
  expect tab.texts(css("[data-line='1'] .end")) == ["Full at 00:00"]
}
