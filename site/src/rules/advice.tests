import ../testing/builders { bay, bus, choose, depot_of, lane, period, post, yard_of }
import ../testing/nights { night_of, outcomes_in, totals_in }
import ../testing/plain_night { plain_night }
import ../testing/random_depots {
  limited_row, policy_for, random_buses, random_row, random_yard, with_front_socket,
  with_random_choices,
}
import ./advice/finalists { finalists_with_no_limits }
import ./fleet { Bus }
import ./geometry { Point }
import ./limits { Limits }
import ./placing { usual_charger }
import ./samples { Sample }

const charger = Charger { rated_kw: 100, cables: 2, cable_length: 50 }

test "a post is suggested where it reaches both sockets, on their side of the lane" {
  yard = yard_of([bay(1, 100, 100), bay(2, 170, 100), lane(1, 0, 60, 400, 30)])
  depot = depot_of(yard, [bus("a", 22, 5, 100), bus("b", 22, 5, 300)])
  :add_post(best, survey) = advise(depot, charger) else panic("a post helps")
  expect best.totals.short == 0 and best.served().size == 2
  expect 140 <= best.post.x <= 165 and 95 <= best.post.y <= 100

  // West of Bay 1, a post reaches only that bay, which then goes to the bus that needs more.
  savings_at = [Point { x: 90, y: 100 }, Point { x: 150, y: 100 }, Point { x: 115, y: 55 }].map(
    spot => survey.patches.filter(patch => patch.area.has(spot)).map(patch => patch.saving / 60)
  )
  expect savings_at == [[300], [400], []]
}

test "a post is suggested beside a bay, and not across its mouth" {
  depot = depot_of(yard_of([bay(1, 100, 100)]), [bus("a", 22, 5, 100)])
  :add_post(best, _) = advise(depot, charger) else panic("a post helps")
  expect best.post.x < 100 or best.post.x > 135
}

test "no post is suggested for a bus that has no bay, or that can't take the power" {
  yard = yard_of([bay(1, 100, 100), post(1, 115, 90)])
  expect advise(depot_of(yard, [bus("a", 22, 5, 100, body: :articulated)]), charger)
    is :no_post_helps
  expect advise(depot_of(yard, [bus("a", 22, 5, 100, intake: 10)]), charger) is :no_post_helps
}

test "a yard that has all the posts it can gets no more" {
  yard = yard_of(List.filled_by(26, i => post(i + 1, 10 + 10 * i, 10)) + [bay(1, 100, 150)])
  expect advise(depot_of(yard, [bus("a", 22, 5, 100)]), charger) is :too_many_posts
}

test "no spot on a coarser grid does better than the suggestion" {
  set_time_limit(2m)
  seed = each(0..8)
  depot = depot_of(random_yard(seed, bays: 4, posts: 1), random_buses(seed, 4))
  missing_now = totals_in(depot).missing
  promised = match advise(depot, charger) {
    :add_post(best, _) => best.totals.missing
    else => missing_now
  }

  for y in 5..300 by 20 {
    for x in 5..400 by 20 {
      other = Post { number: 2, x, y, charger }
      if depot.yard.objection_to(:post(other)) is none {
        expect night_with(depot, other, missing_now).totals.missing >= promised
      }
    }
  }
}

// The matching isn't exact in these depots, and can do better by luck when any post is added.
fn crowded_row(seed: Int) -> Depot {
  depot_of(random_row(seed, bays: 10 + seed % 6, posts: 4), random_buses(seed, 10 + seed % 5))
}

const feeble = Charger { rated_kw: 1, cables: 1, cable_length: 30 }

test "no post is suggested that would charge no bus" {
  set_time_limit(2m)
  if advise(crowded_row(each(30, 42)), feeble) is :add_post(best, _) {
    expect not best.served().is_empty()
  }
}

// Posts stand along the buses' noses, and are nearly always enough if the site has no limits. Every
// third row also has a bus that no bay takes.
fn restricted_row(seed: Int) -> Depot {
  count = 4 + seed % 7
  bays = List.filled_by(count, i => bay(i + 1, 20 + 35 * i, 60))
  posts = List.filled_by(count.ceil_div(4), i => {
    post(i + 1, 70 + 140 * i, 40, kw: 110 + 10 * (seed % 5), cables: 4, length: 120)
  })

  var buses = random_buses(seed, count).map(it => {
    (leaves, need_kwh) = (1020 + it.leaves % 150, 100 + it.need_kwh / 2)
    Bus { ..with_front_socket(it), body: :rigid, leaves, need_kwh, intake_kw: 100 }
  })

  if seed % 3 == 0 { buses.push(bus("long", 22, 6, 300, body: :articulated)) }
  site_kw = if seed % 5 < 2 { some(45 * count) } else { none }
  limits = Limits { site_kw, periods: [period(16, 1, [0, 0, 40][seed / 3 % 3])] }
  depot_of(yard_of(bays + posts), buses, policy: policy_for(seed), limits: limits)
}

// In the second kind, many buses are short with no limits too.
fn any_limited_depot() -> Depot { each(restricted_row(each(0..24)), limited_row(each(0..12))) }

fn with_post(depot: Depot, new: Post) -> Depot {
  var changed = copy depot
  changed.yard.put(:post(new)) catch _ { panic("the spot is free") }
  changed
}

// What a post placed by hand would make up, at each free spot on a 2 m grid.
fn savings_by_hand(depot: Depot) -> List<(Point, Int)> {
  missing_now = totals_in(depot).missing
  var savings = List<(Point, Int)>()
  for y in 0..depot.yard.depth by 20 {
    for x in 0..depot.yard.width by 20 {
      other = Post { number: 26, x, y, charger: usual_charger }
      if depot.yard.objection_to(:post(other)) is none {
        savings.push((other.point(), missing_now - totals_in(with_post(depot, other)).missing))
      }
    }
  }

  savings
}

fn is_shaded(spot: Point, survey: Survey) -> Bool { survey.patches.any(it => it.area.has(spot)) }

// The advice is a search, so this keeps it from getting worse than README.md says.
test "under limits, the advice and its shading are close to what posts placed by hand would do" {
  set_time_limit(2m)
  depot = any_limited_depot()
  by_hand = savings_by_hand(depot)
  most = by_hand.map(((_, saving)) => saving).max() else panic("some spot is free")
  :add_post(best, survey) = advise(depot, usual_charger) else {
    expect most <= 0
    return
  }

  expect best.saving * 4 >= most * 3
  expect is_shaded(best.post.point(), survey)
  mistaken = by_hand.count(((spot, saving)) => is_shaded(spot, survey) != (saving > 0))
  expect mistaken * 5 <= by_hand.size
}

test "under limits, the advice's figures are those of a plain night with its post" {
  set_time_limit(2m)
  depot = any_limited_depot()
  :add_post(best, _) = advise(depot, usual_charger) else return
  placed = with_post(depot, best.post)
  (before, after) = (plain_night(depot), plain_night(placed))
  buses = placed.buses_by_departure()
  lacks = List.filled_by(buses.size, i => buses[i].need() - after.sum(kw => kw[i]))
  expect best.outcomes.map(it => it.missing) == lacks
  expect best.totals.short == lacks.count(lack => lack > 0)

  // No more is put down to the post than it gives.
  made_up = after.sum(kw => kw.sum()) - before.sum(kw => kw.sum())
  expect best.saving == min(made_up, best.served().sum(it => it.bus.need() - it.missing))

  // The limits move no bus in that night either.
  unlimited = night_of(Depot { ..placed, limits: Limits {} })
  expect best.outcomes.map(it => it.bay) == unlimited.berths.map(berth => berth?.bay)
}

test "under limits, the offer makes up at least as much as any finalist with no limits would" {
  set_time_limit(2m)
  depot = limited_row(each(0..24))
  new = Post { number: 26, x: 0, y: 0, charger: usual_charger }
  (grid, reach) = (finest_grid(depot, new), Reach(depot.yard))
  usual = finalists_with_no_limits(grid, depot, reach, outcomes_in(depot), new)
  offered = if advise(depot, usual_charger) is :add_post(best, _) { best.saving } else { 0 }
  for spot in usual.spots {
    expect night_with(depot, Post { ..new, x: spot.x, y: spot.y }, totals_in(depot).missing).saving
      <= offered
  }
}

// Its zones are joined, since there are too many to forecast each.
test "a large depot that's ready with no limits is offered a post under them" {
  set_time_limit(2m)
  city = Sample.city.depot()
  buses = city.fleet.buses.map(with_front_socket)
  expect totals_in(depot_of(city.yard, buses)).missing == 0
  depot = depot_of(city.yard, buses, limits: Limits { periods: [period(17, 0, 0)] })
  :add_post(best, survey) = advise(depot, usual_charger) else panic("a post helps")
  expect best.saving >= 300 * 60 and is_shaded(best.post.point(), survey)
}

// In these rows the forecast overlooks the best finalist.
test "under limits, the marked spot is shaded even where its estimate was nothing" {
  set_time_limit(2m)
  depot = Depot { ..crowded_row(each(30, 152)), limits: Limits { site_kw: 150 } }
  :add_post(best, survey) = advise(depot, usual_charger) else panic("a post helps")
  expect is_shaded(best.post.point(), survey)
}

// A post by Bay 1 can't reach Bay 2, and Post A reaches neither.
test "a post is suggested only at a bus's chosen bay, and not for a bus that has a chosen post" {
  yard = yard_of([bay(1, 100, 100), bay(2, 300, 100), post(1, 20, 20)])
  limits = each(Limits {}, Limits { site_kw: 500 })
  depot = depot_of(yard, [bus("a", 22, 5, 100)], limits: limits)
  :add_post(best, survey) = advise(choose(depot, "a", bay: 2), charger) else panic("a post helps")
  expect best.saving == 100 * 60 and best.outcomes[0].bay?.number == some(2)
  expect survey.patches.all(patch => patch.area.left > 250)
  expect advise(choose(depot, "a", post: 1), charger) is :no_post_helps
}

test "no ground is shaded for a bay that's kept for another bus" {
  yard = yard_of([bay(1, 100, 100), bay(2, 300, 100), post(1, 115, 90)])
  depot = depot_of(yard, [bus("a", 22, 5, 10), bus("b", 22, 5, 300)])
  :add_post(best, survey) = advise(choose(depot, "a", bay: 1), charger) else panic("a post helps")
  expect best.saving == 300 * 60 and survey.patches.all(patch => patch.area.left > 250)
}

// Post A has 350 kWh to give, and its two buses need 400.
test "a post is suggested that helps a bus at its chosen post by taking another bus away" {
  yard = yard_of([bay(1, 100, 100), bay(2, 135, 100), post(1, 135, 95, kw: 50)])
  depot = choose(depot_of(yard, [bus("a", 22, 5, 300), bus("b", 22, 5, 100)]), "a", post: 1)
  :add_post(best, _) = advise(depot, charger) else panic("a post helps")
  expect best.totals.short == 0 and best.served().map(it => it.bus.name) == ["b"]
}

test "with choices, the advice keeps to them, and is close to what posts placed by hand would do" {
  set_time_limit(3m)
  seed = each(0..16)
  depot = with_random_choices(each(restricted_row(seed), limited_row(seed)), seed)
  tried = if seed % 2 == 0 { depot } else { Depot { ..depot, limits: Limits {} } }
  by_hand = savings_by_hand(tried)
  most = by_hand.map(((_, saving)) => saving).max() else panic("some spot is free")
  :add_post(best, survey) = advise(tried, usual_charger) else {
    expect most <= 0
    return
  }

  expect best.saving * 4 >= most * 3
  mistaken = by_hand.count(((spot, saving)) => is_shaded(spot, survey) != (saving > 0))
  expect mistaken * 5 <= by_hand.size
  for outcome in best.outcomes {
    expect outcome.bus.chosen_bay is none or [none, outcome.bus.chosen_bay].has(outcome.bay?.number)
    expect outcome.bus.chosen_post is none or outcome.post != some(best.post)
  }
}
