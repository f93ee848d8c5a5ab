import ../testing/builders { bay, bus, depot_of, period, post, yard_of }
import ../testing/nights { night_and_outcomes, night_of, outcomes_in }
import ../testing/plain_night { plain_night }
import ../testing/random_depots {
  limited_row, policy_for, random_buses, random_row, random_yard, with_random_choices,
}
import ./charging { Policy, charge }
import ./depot { Depot }
import ./fleet { minute_at }
import ./limits { Limits }
import ./pieces { Charger, Piece }
import ./routing { Ground, Spread }
import ./yard { Yard }

fn causes(pieces: [Piece], buses: [Bus]) -> List<Cause?> {
  outcomes_in(depot_of(yard_of(pieces), buses)).map(it => it.cause)
}

test "each way of falling short is told apart" {
  pair = [bay(1, 100, 100), bay(2, 135, 100)]
  (a, b) = (bus("a", 22, 4, 300), bus("b", 22, 5, 200))
  (between, aside) = (post(1, 135, 95, cables: 1), post(1, 95, 95, length: 30))
  expect causes([pair[0], between], [a, b]) == [none, some(:no_bay)]
  expect causes(pair + [between], [Bus { ..a, socket: :tail }]) == [some(:out_of_reach)]
  expect causes(pair + [aside], [a, b]) == [none, some(:bays_taken)]
  expect causes(pair + [between], [a, bus("b", 22, 4, 200)]) == [none, some(:posts_busy)]
  expect causes(pair + [between], [Bus { ..a, intake_kw: 49 }]) == [some(:stay_too_brief)]
  expect causes(pair + [post(1, 135, 95, kw: 49)], [Bus { ..a, intake_kw: 50 }])
    == [some(:weak_post)]
  expect causes(pair + [between], [a, b]) == [none, some(:late_cable(minute_at(4, 0)))]
  expect causes(pair + [between], [Bus { ..a, need_kwh: 601 }]) == [some(:weak_post)]
}

// b waits an hour for the cable. With the post to itself from 22:00, it would get 700 kWh.
test "a wait isn't blamed when the post couldn't have filled the bus anyway" {
  pieces = [bay(1, 100, 100), bay(2, 135, 100), post(1, 135, 95, cables: 1)]
  expect causes(pieces, [bus("a", 21, 23, 200), bus("b", 22, 5, 900)]) == [none, some(:weak_post)]
}

// Post A's one cable reaches Bays 2 and 3. It's no use to b, which is left in Bay 1.
test "other buses aren't said to have the bays that a cable reaches, while one of those is empty" {
  pieces = [bay(1, 300, 100), bay(2, 100, 100), bay(3, 135, 100), post(1, 135, 95, cables: 1)]
  outcomes = outcomes_in(depot_of(yard_of(pieces), [bus("a", 22, 4, 300), bus("b", 22, 4, 200)]))
  expect outcomes[1].bay?.number == some(1) and outcomes[1].cause == some(:posts_busy)
}

test "two buses share 100 kW until the first is full" {
  yard = yard_of([bay(1, 100, 100), bay(2, 135, 100), post(1, 135, 95)])
  (night, outcomes) =
    night_and_outcomes(depot_of(yard, [bus("a", 22, 4, 100), bus("b", 22, 5, 300)]))
  expect outcomes.map(it => it.full_at()) == [some(minute_at(0, 0)), some(minute_at(2, 0))]
  expect outcomes[1].energy_by(minute_at(1, 0)) == 200 * 60
  expect outcomes.map(it => it.kw_at(minute_at(1, 0))) == [some(0), some(100)]
  expect outcomes[0].kw_at(minute_at(4, 0)) is none
  expect peak_kw(night.stations) == 100
}

test "what each bus is shown to lack is what its charger's run says" {
  seed = each(0..60)
  (night, outcomes) =
    night_and_outcomes(depot_of(random_yard(seed, bays: 6, posts: 3), random_buses(seed, 6)))
  var missing = night.buses.map(it => it.need())
  for station in night.stations {
    for k, user in station.users { missing[user] = station.run.missing[k] }
  }

  expect outcomes.map(it => it.missing) == missing
  expect outcomes.map(it => it.bus.need() - it.energy_by(1440)) == missing
}

test "at every minute, a bus is shown the power that its post's run gives it" {
  seed = each(0..24)
  yard = random_row(seed, bays: 6, posts: 2)
  policy = Policy { has_crew: seed % 2 == 0 }
  (night, outcomes) = night_and_outcomes(depot_of(yard, random_buses(seed, 6), policy: policy))
  for station in night.stations {
    for k, user in station.users {
      var given = 0, full_at: Int? = none
      for minute in 0..1440 {
        spell = try station.run.spells.first_where(it => it.from <= minute < it.to)
        expect outcomes[user].kw_at(minute) == spell.cables[k].map(_ => spell.kw[k])
        expect outcomes[user].energy_by(minute) == given
        expect kw_at(station, minute) == spell.kw.sum()
        given += spell.kw[k]
        if full_at is none and given == night.buses[user].need_kwh * 60 { full_at = minute + 1 }
      }

      expect outcomes[user].full_at() == full_at
    }
  }
}

// The energy that a post's buses lack if these are its buses.
fn lack_at(night: Night, station: Station, users: [Int]) -> Int {
  plugged = users.sorted().map(user => night.buses[user])
  charge(station.post.charger, plugged, night.policy).missing.sum()
}

test "the reason that's given for a bus with no cable is true" {
  set_time_limit(2m)
  seed = each(0..200)
  yard = random_row(seed, bays: 4 + seed % 9, posts: 1 + seed % 3)
  (night, outcomes) = night_and_outcomes(depot_of(yard, random_buses(seed, 5 + seed % 7)))
  reach = Reach(yard)
  for index, outcome in outcomes {
    others = outcomes.filter(it => it.bus != outcome.bus).filter_map(it => it.bay)
    seats = reach.seats_for(outcome.bus)
    wired = seats.filter(seat => seat.post is not none)
    open = wired.filter(seat => not others.has(reach.bays[seat.bay]))
    match outcome.cause {
      some(:no_bay) => expect seats.all(seat => others.has(reach.bays[seat.bay]))
      some(:out_of_reach) => expect wired.is_empty()
      some(:bays_taken) => expect open.is_empty() and not wired.is_empty()
      some(:posts_busy) => {
        expect not open.is_empty()
        for seat in open {
          station = night.stations[try seat.post]
          without = lack_at(night, station, station.users) + outcome.bus.need()
          expect lack_at(night, station, station.users + [index]) >= without
        }
      }
      else => expect outcome.supply is not none
    }
  }
}

test "the reason that's given for a bus that has a cable is true" {
  set_time_limit(2m)
  seed = each(0..200)
  policy = policy_for(seed)
  yard = random_row(seed, bays: 6, posts: 2)
  (night, outcomes) = night_and_outcomes(depot_of(yard, random_buses(seed, 6), policy: policy))
  for station in night.stations {
    for k, user in station.users {
      (outcome, charger) = (outcomes[user], station.post.charger)
      if outcome.supply is none { continue }
      needy = outcome.bus
      best_post = Charger { ..charger, rated_kw: 1000 }
      fills_anywhere = charge(best_post, [needy], policy).missing == [0]
      match outcome.cause {
        some(:stay_too_brief) => expect not fills_anywhere
        some(:late_cable(minute)) => {
          // The post could have made up what it lacks in the time that it waited.
          waiting = Bus { ..needy, leaves: minute, need_kwh: 1000 }
          expect waiting.need() - charge(charger, [waiting], policy).missing[0] >= outcome.missing
          expect outcome.kw_at(minute - 1) is none and outcome.kw_at(minute) is not none
          expect fills_anywhere
        }
        some(:weak_post) => expect fills_anywhere and station.run.spells.any(it => {
          it.cables[k] is not none
            and it.kw[k] < needy.intake_kw
            and it.kw.sum() == charger.rated_kw
        })
        else => expect outcome.missing == 0
      }
    }
  }
}

test "what the limits cost each bus matches a plain model, and its reason stays true" {
  set_time_limit(3m)
  depot = limited_row(each(0..120))
  free = Depot { ..depot, limits: Limits {} }
  (power, free_power, usual) = (plain_night(depot), plain_night(free), outcomes_in(free))
  for i, outcome in outcomes_in(depot) {
    (given, given_freely) = (power.sum(kw => kw[i]), free_power.sum(kw => kw[i]))
    expect outcome.missing == outcome.bus.need() - given
    expect outcome.site_cost == max(0, given_freely - given)
    expect outcome.bay == usual[i].bay and (usual[i].post is none or outcome.post == usual[i].post)
    match outcome.cause {
      none => expect outcome.missing == 0
      some(:site_supply) => expect usual[i].missing == 0 and outcome.site_cost > 0
      some(:late_cable(minute)) => {
        expect usual[i].missing > 0 and outcome.kw_at(minute - 1) is none
        expect outcome.kw_at(minute) is not none or minute == outcome.bus.leaves
      }
      else => expect outcome.cause == usual[i].cause
    }
  }
}

// With no limits, a is full at 23:00, and b has the cable from 23:10 until it leaves.
test "a wait that the limits draw out is given as it is, and the bus stays with its post" {
  (until, waits_until) = each((23, minute_at(0, 10)), (5, minute_at(5, 0)))
  yard = yard_of([bay(1, 100, 100), bay(2, 135, 100), post(1, 135, 95, cables: 1)])
  buses = [bus("a", 22, 5, 100), bus("b", 22, 5, 600)]
  limits = Limits { periods: [period(22, until, 0)] }
  b = outcomes_in(depot_of(yard, buses, policy: Policy { has_crew: true }, limits: limits))[1]
  expect b.cause == some(:late_cable(waits_until)) and b.post == some(yard.posts()[0])
}

// With no limits, a is done with the cable before c arrives, and b then holds it all night.
test "a bus that the limits happen to help is said to lose nothing to them" {
  yard = yard_of([bay(1, 65, 100), bay(2, 100, 100), bay(3, 135, 100), post(1, 115, 80, cables: 1)])
  buses = [bus("a", 20, 6, 100), bus("b", 21, 5, 600), bus("c", 22, 4, 590)]
  free = depot_of(yard, buses, policy: Policy { has_crew: true })
  usual = outcomes_in(free)[0]
  c = outcomes_in(Depot { ..free, limits: Limits { periods: [period(20, 22, 0)] } })[0]
  expect 0 < c.missing < usual.missing and c.site_cost == 0
  expect c.cause == some(:late_cable(minute_at(23, 10)))
}

test "the site's draw in each minute matches a plain model" {
  depot = limited_row(each(0..24))
  expect draw_by_minute(night_of(depot).stations) == plain_night(depot).map(kw => kw.sum())
}

fn can_reach(yard: Yard, from: Post, to: Bay, one: Bus) -> Bool {
  spread = Spread(Ground(yard), from.point(), from.charger.cable_length)
  spread.route_to(to.plug_point(one.socket)) is not none
}

test "with choices, each bus gets what a plain model gives it, and the reason for no cable is true" {
  set_time_limit(3m)
  seed = each(0..120)
  depot = with_random_choices(limited_row(seed), seed)
  (power, outcomes) = (plain_night(depot), outcomes_in(depot))
  (bays, posts) = (depot.yard.bays(), depot.yard.posts())
  for i, outcome in outcomes {
    one = outcome.bus
    expect outcome.missing == one.need() - power.sum(kw => kw[i])
    its_bays = bays.filter(it => it.fits(one.body) and [none, some(it.number)].has(one.chosen_bay))
    its_posts = posts.filter(it => [none, some(it.number)].has(one.chosen_post))
    wired = its_bays.filter(place => its_posts.any(it => can_reach(depot.yard, it, place, one)))

    taken = outcomes.filter(it => it.bus != one).filter_map(it => it.bay)
    match outcome.cause {
      some(:no_bay) => expect one.chosen_bay is none and its_bays.all(it => taken.has(it))
      some(:bay_too_short) => expect one.chosen_bay is not none and its_bays.is_empty()
      some(:bay_shared(by)) => {
        holder = try outcomes.first_where(it => it.bus.name == by)
        expect holder.bus != one and holder.bus.chosen_bay == one.chosen_bay
        expect its_bays == [try holder.bay]
      }
      some(:out_of_reach) => expect wired.is_empty()
      some(:bays_taken) => expect not wired.is_empty() and wired.all(it => taken.has(it))
      some(:posts_busy) => {
        expect outcome.supply is none and wired.any(it => not taken.has(it))
        expect outcome.post?.number == one.chosen_post
      }
      else => expect outcome.post is not none
    }
  }
}
