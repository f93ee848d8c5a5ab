// Runs all the posts through the night in step, so that together they keep within the site's
// limits.
import ./charging { Charging, Policy, Spell }
import ./fleet { night_end }
import ./limits { Limits }
import ./night { Lineup, Station, is_well_run }
import ./rationing { Place, are_all_places, places_by_departure, ration, total_of }

pub spec fn drawn_at(spells: [Spell], minute: Int) -> Int {
  spells.sum(spell => if spell.from <= minute < spell.to { spell.kw.sum() } else { 0 })
}

pub spec fn site_draw(stations: [Station], minute: Int) -> Int {
  stations.sum(station => drawn_at(station.run.spells, minute))
}

// The posts together never draw more than the limit in force. And a spell that holds power back for
// the site's sake is one in which they draw all of that limit.
pub spec fn keep_to(stations: [Station], limits: Limits) -> Bool {
  (every minute in 0..night_end {
    if limits.at(minute) is some(limit) { site_draw(stations, minute) <= limit }
  })
    and every station in stations {
      every spell in station.run.spells {
        not spell.is_site_at_limit or every minute in spell.from..spell.to {
          limits.at(minute) is some(limit) and site_draw(stations, minute) == limit
        }
      }
    }
}

spec fn draw_of(posts: [Charging], minute: Int) -> Int {
  posts.sum(post => drawn_at(post.run.spells, minute))
}

// All the posts have got as far as `now`, and have kept to the limits until then.
spec fn have_kept_to(posts: [Charging], limits: Limits, now: Int) -> Bool {
  (every minute in 0..now {
    if limits.at(minute) is some(limit) { draw_of(posts, minute) <= limit }
  })
    and (every minute in now..night_end { draw_of(posts, minute) == 0 })
    and every post in posts {
      post.now == now and every spell in post.run.spells {
        spell.to <= now
          and (not spell.is_site_at_limit or every minute in spell.from..spell.to {
            limits.at(minute) is some(limit) and draw_of(posts, minute) == limit
          })
      }
    }
}

// Returns each lineup with the run that it has under these limits.
pub fn charge_site(lineups: [Lineup], policy: Policy, limits: Limits) -> List<Station> {
  claim result.size == lineups.size and every p, station in result {
    station.lineup() == lineups[p] and is_well_run(station, policy)
  }

  claim keep_to(result, limits)

  places = places_by_departure(lineups)
  var posts = lineups.map(lineup => Charging(lineup.post.charger, lineup.buses, policy))
  var now = 0
  while now < night_end {
    invariant 0 <= now <= night_end and have_kept_to(posts, limits, now)
    invariant posts.size == lineups.size and every p, post in posts {
      post.charger == lineups[p].post.charger
        and post.buses == lineups[p].buses
        and post.policy == policy
    }

    (spells, to) = next_spells(posts, places, policy, limits, now)
    advance_all(edit posts, spells, limits, now, to)
    now = to
  }

  charged: List<Station> = List.filled_by(lineups.size, p => {
    Lineup { post, users, buses } = lineups[p]
    Station { post, users, buses, run: posts[p].run }
  })

  prove every minute: Int { site_draw(charged, minute) == draw_of(posts, minute) }

  charged
}

spec fn kw_of(spells: [Spell]) -> Int { spells.sum(spell => spell.kw.sum()) }

// Each post can go on to its spell, and together these keep to the limit in force.
spec fn may_follow(spells: [Spell], posts: [Charging], limits: Limits, now: Int, to: Int) -> Bool {
  0 <= now < to <= night_end
    and spells.size == posts.size
    and (every minute in now..to { limits.at(minute) == limits.at(now) })
    and (if limits.at(now) is some(limit) { kw_of(spells) <= limit })
    and every p, spell in spells {
      posts[p].may_go_on_to(spell)
        and spell.to == to
        and (not spell.is_site_at_limit
          or (limits.at(now) is some(limit) and kw_of(spells) == limit))
    }
}

// Returns a spell for each post, and the minute at which they all end.
fn next_spells(
  posts: [Charging],
  places: [Place],
  policy: Policy,
  limits: Limits,
  now: Int,
) -> (List<Spell>, Int) {
  proved require 0 <= now < night_end and every post in posts { post.now == now }
  proved require are_all_places(places, posts.map(post => post.buses.size))
  claim may_follow(result.0, posts, limits, now, result.1)

  offers = posts.map(post => post.offer())
  offered = offers.map(offer => offer.kw)
  (given, is_site_at_limit) = match limits.at(now) {
    some(limit) => ration(offered, places, limit, policy.sharing)
    none => (offered, false)
  }

  prove every p, post in posts { post.may_give(offers[p].cables, given[p]) }
  var to = limits.next_change(now)
  for p, post in posts {
    invariant now < to <= limits.next_change(now)
    invariant every q in 0..p { posts[q].can_keep_up(given[q], to) }

    to = min(to, post.next_change(given[p]))
  }

  spells: List<Spell> = List.filled_by(posts.size, p => {
    Spell { from: now, to, cables: offers[p].cables, kw: given[p], is_site_at_limit }
  })

  proof totals_agree(spells, given)
  (spells, to)
}

fn advance_all(edit posts: List<Charging>, spells: [Spell], limits: Limits, now: Int, to: Int) {
  proved require have_kept_to(posts, limits, now) and may_follow(spells, posts, limits, now, to)
  claim have_kept_to(posts, limits, to)
  claim posts.size == spells.size
    and every p, post in posts { post.follows((old posts)[p], spells[p]) }

  spec before = posts
  for p in 0..posts.size { posts[p].advance(spells[p]) }

  prove every minute: Int {
    draw_of(posts, minute)
      == draw_of(before, minute) + if now <= minute < to { kw_of(spells) } else { 0 }
  } by {
    spells_add_up(before, spells, posts, now, to, minute)
  }
}

proof fn totals_agree(spells: [Spell], kw: [List<Int>]) {
  require spells.size == kw.size and every p, spell in spells { spell.kw == kw[p] }
  claim kw_of(spells) == total_of(kw)

  if spells.size > 0 { totals_agree(spells[1..], kw[1..]) }
}

proof fn spells_add_up(
  before: [Charging],
  spells: [Spell],
  after: [Charging],
  from: Int,
  to: Int,
  minute: Int,
) {
  require before.size == spells.size == after.size and every p, spell in spells {
    spell.from == from and spell.to == to and after[p].run.spells == before[p].run.spells + [spell]
  }

  claim draw_of(after, minute)
    == draw_of(before, minute) + if from <= minute < to { kw_of(spells) } else { 0 }

  if spells.size > 0 {
    spells_add_up(before[1..], spells[1..], after[1..], from, to, minute)
  }
}
