import test_tabs { css }
import ./pages { open_depot }
import ./rules/fleet { Bus }
import ./rules/helpers { depot_of, random_buses, random_row }

with test_tabs

const doubt =
  "There are too many ways to match these buses to try them all, so a better one may exist."

// Some matching fills all nine of these buses, but the search doesn't find it.
test "a bus isn't flatly called short when a better matching would fill it" {
  buses = random_buses(68, 9).map(it => {
    need_kwh = min(it.need_kwh, (it.leaves - it.arrives) * 2 / 3)
    Bus { ..it, body: :rigid, intake_kw: 150, need_kwh }
  })

  tab = open_depot(depot_of(random_row(68, bays: 11, posts: 6), buses))
  expect tab.texts(css("#verdict")) == ["Every bus is ready"] or tab.is_visible(doubt)
}
