// Choosing a bus's bay and post in its form, and where the page shows those choices.
import test_tabs { css, in_row, role }
import ./testing/builders { bay, bus, choices_in, choose, depot_of, post, yard_of }
import ./testing/tabs { chosen_in_form, open_depot, open_on_a_phone, saved_depot, small_depot }

with test_tabs

test "each choice offers Any and the yard's pieces in order, and starts at Any" {
  yard = yard_of([bay(10, 100, 100), bay(2, 135, 100), post(3, 20, 20), post(1, 40, 20)])
  tab = open_depot(choose(depot_of(yard, small_depot().fleet.buses), "Late", bay: 10, post: 3))
  tab.click("Add a bus")
  expect tab.texts(css("dialog option"))[2..]
    == ["Any", "Bay 2", "Bay 10", "Any", "Post A", "Post C"]
  expect chosen_in_form(tab) == ("", "")
  tab.type("Post", "Post C")
  tab.click("Save")
  expect choices_in(saved_depot(tab)) == [(none, none), (10, 3), (none, 3)]
}

test "a choice stays when its bus is edited, and when its bay or post is moved or changed" {
  tab = open_depot(choose(small_depot(), "Early", bay: 2, post: 1))
  tab.click("Change Early")
  expect chosen_in_form(tab) == ("2", "1")
  tab.type("Needs (kWh)", "151")
  tab.click("Save")
  tab.press_in("Bay 2", "right")
  tab.press_in("Bay 2", "d")
  tab.press_in("Post A", "up")
  tab.type("Cables", "3")
  depot = saved_depot(tab)
  expect depot.fleet.buses[0].need_kwh == 151 and depot.yard.bays().map(it => it.x)[1] == 140
  expect depot.yard.posts()[0].y == 75 and depot.yard.posts()[0].charger.cables == 3
  expect choices_in(depot) == [(2, 1), (none, none)]
}

test "a post that gets a removed one's name doesn't get its choices" {
  tab = open_depot(choose(small_depot(), "Early", bay: 2, post: 1))
  tab.press_in("Post A", "delete")
  tab.click("Add post")
  expect tab.is_visible("Post A") and choices_in(saved_depot(tab)) == [(2, none), (none, none)]
}

// No cable reaches a tail, and no bay takes a long bus.
test "the timeline and the table pin just the chosen bays and posts that their buses have" {
  yard = yard_of(
    List.filled_by(5, i => bay(i + 1, 30 + 35 * i, 100))
      + [post(1, 115, 80, cables: 4, length: 100)]
  )
  buses = ["Ash", "Box", "Elm", "Fir"].map(name => bus(name, 22, 6, 50))
    + [bus("Oak", 22, 6, 50, socket: :tail), bus("Yew", 22, 6, 50, body: :articulated)]
  var depot = choose(choose(depot_of(yard, buses), "Ash", bay: 2), "Box", post: 1)
  depot =
    choose(choose(choose(depot, "Elm", bay: 3, post: 1), "Oak", bay: 5, post: 1), "Yew", bay: 1)
  pinned: List<List<Text>> = [["Bay 2"], ["Post A"], ["Bay 3", "Post A"], [], ["Bay 5"], []]
  tab = open_depot(depot)
  expect buses.map(it => tab.texts(css("[data-line={it.name}] .pinned"))) == pinned
  expect tab.is_visible("A bay or post that you chose")

  tab.click("Buses (6)")
  expect buses.map(it => tab.texts(in_row(it.name, css(".pinned")))) == pinned
  expect tab.count(role(:img, "(chosen)")) == 5
}

test "a phone's timeline shows the whole of each chosen bay and post" {
  yard = yard_of([bay(60, 100, 100), post(23, 115, 90)])
  tab = open_on_a_phone(choose(depot_of(yard, [bus("a", 22, 6, 50)]), "a", bay: 60, post: 23))
  expect tab.texts(css("[data-line=a] .pinned")) == ["Bay 60", "Post W"]
  expect not tab.overflows_horizontally(css("[data-line=a] :is(.who, small)"))
}
