import test_tabs { css }
import ./rules/fleet { Bus }
import ./testing/builders { bay, bus, depot_of, post, yard_of }
import ./testing/nights { least_missing_in }
import ./testing/random_depots { random_buses, random_row, row_depot }
import ./testing/tabs { doubt, figures, open_depot }
import ./views/words

with test_tabs

// Some matching fills all nine of these buses, but the search doesn't find it.
test "a bus isn't flatly called short when a better matching would fill it" {
  buses = random_buses(68, 9).map(it => {
    need_kwh = min(it.need_kwh, (it.leaves - it.arrives) * 2 / 3)
    Bus { ..it, body: :rigid, intake_kw: 150, need_kwh }
  })

  tab = open_depot(depot_of(random_row(68, bays: 11, posts: 6), buses))
  expect tab.texts(css("#verdict")) == ["Every bus is ready"] or tab.is_visible(doubt)
}

test "the page shows the least that can be missing, or says that it may not" {
  set_time_limit(5m)
  (count, seed) = (each(5, 8, 10), each(0..24))
  depot = row_depot(seed, count, posts: 3 + seed % 4)
  tab = open_depot(depot)
  if count == 5 { expect not tab.is_visible(doubt) }

  least = least_missing_in(depot, step_limit: 1_000_000)
  expect figures(tab)[1] == words.kwh(least) or tab.is_visible(doubt)
}

// Every bay has a 100 kW post that reaches its nose alone.
test "there's no doubt in a large depot whose short buses couldn't do better anywhere" {
  bays = List.filled_by(9, i => bay(i + 1, 10 + 40 * i, 100))
  posts = List.filled_by(9, i => post(i + 1, 27 + 40 * i, 90, length: 20))
  hopeless = [bus("Tail", 22, 6, 90, socket: :tail), bus("Needy", 22, 6, 810)]
  others = List.filled_by(7, i => bus("{i}", 22, 6, 100))
  tab = open_depot(depot_of(yard_of(bays + posts), hopeless + others))
  expect figures(tab)[..2] == ["7 of 9", "100 kWh"] and not tab.is_visible(doubt)
}
