// Catches any change to the answers for a depot in which every choice is "Any".
import ../testing/nights { night_and_outcomes }
import ../testing/random_depots { limited_row, row_depot }
import ./advice { advise }
import ./depot { Depot }
import ./least_supply { least_supply }
import ./placing { usual_charger }
import ./samples { Sample }

// Each bus's bay, post, shortfall and time of being full, then the least supply and the advice.
fn answers(depot: Depot) -> List<Int> {
  (night, outcomes) = night_and_outcomes(depot)
  var numbers = List<Int>()
  for it in outcomes {
    numbers.extend([it.bay?.number else 0, it.post?.number else 0, it.missing, it.full_at() else 0])
  }

  numbers.push(least_supply(night) else 0)
  if advise(depot, usual_charger) is :add_post(best, survey) {
    numbers.extend([best.post.x, best.post.y, best.saving])
    for patch in survey.patches {
      numbers.extend([patch.area.left, patch.area.right, patch.area.top, patch.saving])
    }
  }

  numbers
}

fn checksum(depots: [Depot]) -> Int {
  var sum = 0
  for number in depots.flat_map(answers) { sum = (sum * 31 + number) % 1_000_000_007 }
  sum
}

// These sums are the page's own, so they show only that an answer has moved. A change that's meant
// to move one has to record them again.
test "with nothing chosen, the samples and 60 random depots give their recorded answers" {
  set_time_limit(3m)
  expect checksum(Sample.all.map(it => it.depot())) == 457_877_097
  expect checksum(List.filled_by(36, seed => row_depot(seed, 3 + seed % 12, posts: 1 + seed % 4)))
    == 812_215_705
  expect checksum(List.filled_by(24, limited_row)) == 681_018_552
}
