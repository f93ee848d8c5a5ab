// Gives each zone an estimate with no limits. Where many buses are short, even shallow ones are
// slow. Then only a sample of the zones gets its own, and the rest borrow from the most similar.
import ../depot { Depot }
import ../outcomes { Outcome }
import ../pieces { Bay, Charger }
import ../reach { Reach }
import ./estimates { Estimate, effort_for_each }
import ./estimator { Estimator }
import ./zones { Target, Zone, in_squares }

// The sample ends after `sample_work`, if all the zones are on course to take over `max_work`.
const max_work = 100_000_000
const sample_work = 25_000_000

// The sample is spread over squares of this side.
const square_side = 80

// `outcomes` are tonight's, and `charger` is the new post's.
pub fn estimates_for(
  zones: [Zone],
  depot: Depot,
  reach: Reach,
  outcomes: [Outcome],
  charger: Charger,
) -> List<Estimate> {
  var estimator = Estimator(depot, reach, charger, effort_for_each(zones))
  var savings = Map<Int, Int>()
  for index in most_hopeful_first(zones, outcomes, reach.bays, charger.cables) {
    work = estimator.work()
    if work > sample_work and work * zones.size > max_work * savings.size { break }
    savings[index] = estimator.saving_with(zones[index].targets)
  }

  filled_in(zones, savings)
}

// `savings` has the zones that were in the sample, by their positions.
fn filled_in(zones: [Zone], savings: Map<Int, Int>) -> List<Estimate> {
  sample = savings.map((index, saving) => (Set.of(zones[index].targets), saving))
  List.filled_by(zones.size, index => {
    zone = zones[index]
    match savings.get(index) {
      some(saving) => Estimate { zone, saving, basis: :tonights_matching }
      none => Estimate {
        zone,
        saving: saving_of_nearest(zone.targets, sample),
        basis: :similar_zone,
      }
    }
  })
}

// A post may help by reaching many sockets, or a few whose buses lack a lot and can't park
// elsewhere. So the best zones of each sort take turns.
fn most_hopeful_first(zones: [Zone], outcomes: [Outcome], bays: [Bay], cables: Int) -> Set<Int> {
  var lack_at = Map<Target, Int>()
  for outcome in outcomes {
    bay = bays.find(outcome.bay else continue) else panic("a bus's bay is in the yard")
    if outcome.bus.chosen_post is none { lack_at[(bay, outcome.bus.socket)] = outcome.missing }
  }

  by_reach = spread_out(zones, targets => targets.size)
  by_lack = spread_out(zones, targets => {
    lacks = targets.filter_map(target => lack_at.get(target)).sorted().reversed()
    lacks[..min(lacks.size, cables)].sum()
  })

  Set.of(List.filled_by(2 * zones.size, i => if i % 2 == 0 {
    by_reach[i / 2]
  } else {
    by_lack[i / 2]
  }))
}

// First comes the zone with the most merit in each square, then the next in each, and so on.
fn spread_out(zones: [Zone], merit: fn([Target]) -> Int) -> List<Int> {
  merits = zones.map(zone => merit(zone.targets))
  var rounds = List.filled(zones.size, 0)
  for square in in_squares(zones, square_side, merits) {
    for round, index in square { rounds[index] = round }
  }

  List.filled_by(zones.size, i => i).sorted_by(i => (rounds[i], -merits[i]))
}

// The saving of the zone whose sockets differ least from these.
fn saving_of_nearest(targets: [Target], sample: [(Set<Target>, Int)]) -> Int {
  scored = sample.map(((others, saving)) => {
    (targets.size + others.size - 2 * targets.count(it => others.has(it)), saving)
  })

  (scored.min() else panic("the first zone is always estimated")).1
}
