import ./helpers { bay, bus, depot_of, lane, post, random_buses, random_row, random_yard, yard_of }

const charger = Charger { rated_kw: 100, cables: 2, cable_length: 50 }

test "a post is suggested where it reaches both sockets, on their side of the lane" {
  yard = yard_of([bay(1, 100, 100), bay(2, 170, 100), lane(1, 0, 60, 400, 30)])
  depot = depot_of(yard, [bus("a", 22, 5, 100), bus("b", 22, 5, 300)])
  :add_post(best, survey) = advise(depot, charger) else panic("a post helps")
  expect best.totals.short == 0 and best.served().size == 2
  expect 140 <= best.post.x <= 165 and 95 <= best.post.y <= 100

  // West of Bay 1, a post reaches only that bay, which then goes to the bus that needs more.
  savings_at = [Point { x: 90, y: 100 }, Point { x: 150, y: 100 }, Point { x: 115, y: 55 }].map(
    spot => survey.patches.filter(patch => patch.area.has(spot)).map(patch => patch.saving / 60)
  )
  expect savings_at == [[300], [400], []]
}

test "a post is suggested beside a bay, and not across its mouth" {
  depot = depot_of(yard_of([bay(1, 100, 100)]), [bus("a", 22, 5, 100)])
  :add_post(best, _) = advise(depot, charger) else panic("a post helps")
  expect best.post.x < 100 or best.post.x > 135
}

test "no post is suggested for a bus that has no bay, or that can't take the power" {
  yard = yard_of([bay(1, 100, 100), post(1, 115, 90)])
  expect advise(depot_of(yard, [bus("a", 22, 5, 100, body: :articulated)]), charger)
    is :no_post_helps
  expect advise(depot_of(yard, [bus("a", 22, 5, 100, intake: 10)]), charger) is :no_post_helps
}

test "a yard that has all the posts it can gets no more" {
  yard = yard_of(List.filled_by(26, i => post(i + 1, 10 + 10 * i, 10)) + [bay(1, 100, 150)])
  expect advise(depot_of(yard, [bus("a", 22, 5, 100)]), charger) is :too_many_posts
}

test "no spot on a coarser grid does better than the suggestion" {
  set_time_limit(2m)
  seed = each(0..8)
  depot = depot_of(random_yard(seed, bays: 4, posts: 1), random_buses(seed, 4))
  reach = Reach(depot.yard)
  missing_now = totals_of(outcomes_of(Night(depot, reach), reach)).missing
  promised = match advise(depot, charger) {
    :add_post(best, _) => best.totals.missing
    else => missing_now
  }

  for y in 5..300 by 20 {
    for x in 5..400 by 20 {
      other = Post { number: 2, x, y, charger }
      if depot.yard.objection_to(:post(other)) is none {
        expect night_with(depot, other, missing_now).totals.missing >= promised
      }
    }
  }
}

// The matching isn't exact in these depots, and can do better by luck when any post is added.
fn crowded_row(seed: Int) -> Depot {
  depot_of(random_row(seed, bays: 10 + seed % 6, posts: 4), random_buses(seed, 10 + seed % 5))
}

const feeble = Charger { rated_kw: 1, cables: 1, cable_length: 30 }

test "no post is suggested that would charge no bus" {
  set_time_limit(2m)
  if advise(crowded_row(each(30, 42)), feeble) is :add_post(best, _) {
    expect not best.served().is_empty()
  }
}
