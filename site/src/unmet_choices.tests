// What the page says when a choice leaves a bus short.
import test_tabs { BrowserTab, css }
import ./rules/fleet { Bus }
import ./testing/builders { bay, bus, choose, depot_of, post, yard_of }
import ./testing/tabs { advice, open_depot }

with test_tabs

const try_another =
  "No spot was found where a post would help. Try changing a short bus's Bay or Post."

// Post A's one cable reaches Bays 1 and 2, Post B reaches just Bay 3, and Post C and Bay 4 are
// alone.
const yard = yard_of([
  bay(1, 100, 100),
  bay(2, 135, 100),
  bay(3, 250, 100),
  bay(4, 350, 100, body: :articulated),
  post(1, 135, 95, cables: 1),
  post(2, 265, 90, length: 30),
  post(3, 20, 280),
])

const small = bus("a", 22, 5, 100)
const large = bus("b", 22, 5, 300)
const both = depot_of(yard, [small, large])

// The name of each short bus, and the reason that's given for it.
fn reasons(tab: BrowserTab) -> List<Text> { tab.texts(css("#short-buses :is(strong, small)")) }

test "a bus that can't have its chosen bay is told why, and no new bay or post is advised" {
  long = depot_of(yard, [Bus { ..small, body: :articulated }, large])
  (depot, reason) = each(
    (choose(long, "a", bay: 1), "It's too long for its chosen Bay 1."),
    (
      choose(choose(both, "a", bay: 1), "b", bay: 1),
      "It can't have its chosen Bay 1, which is also chosen for bus b.",
    ),
  )

  tab = open_depot(depot)
  expect reasons(tab) == ["a", reason] and advice(tab) == try_another
}

test "a bus that its chosen post can't reach is told why" {
  (depot, reason) = each(
    (
      choose(both, "a", post: 3),
      "No cable from its chosen Post C reaches its nose socket in any bay that takes it.",
    ),
    (
      choose(both, "a", bay: 1, post: 2),
      "No cable from its chosen Post B reaches its nose socket in its chosen Bay 1.",
    ),
    (
      choose(choose(both, "a", post: 2), "b", bay: 3),
      "Other buses have the bays where a cable from its chosen Post B reaches its nose socket.",
    ),
  )

  tab = open_depot(depot)
  expect reasons(tab) == ["a", reason] and advice(tab) == try_another
}

test "a post is offered for a chosen bay that no cable reaches" {
  tab = open_depot(choose(both, "a", bay: 4))
  expect reasons(tab) == ["a", "No cable reaches its nose socket in its chosen Bay 4."]
  expect advice(tab) == "At the marked spot it would make up 100 kWh, and every bus would be ready."
}

// Post B would fill either. They leave together, so the cable goes by name.
test "a bus that never gets a cable at its chosen post is still listed with it" {
  tab = open_depot(choose(choose(both, "a", post: 1), "b", post: 1))
  expect reasons(tab) == ["b", "No cable from its chosen Post A is free while it's here."]
  expect tab.texts(css("[data-post=A] [data-line=b] .end")) == ["300 kWh short"]
}

// They leave together, so the cable goes by name, and a needs more than b.
test "a chosen post gives a bus no head start for its cable" {
  one_post = yard_of(yard.pieces[..2] + [yard.pieces[4]])
  tab = open_depot(choose(depot_of(one_post, [bus("a", 22, 5, 400), large]), "b", post: 1))
  expect reasons(tab) == ["b", "No cable from its chosen Post A is free while it's here."]
}
