import ../testing/builders { period }
import ./fleet { minute_at }

test "the lowest limit is in force, from a period's first minute until just before its end" {
  periods = [period(17, 21, 0), period(20, 1, 300), period(0, 2, 700)]
  minutes = [(16, 59), (17, 0), (20, 59), (21, 0), (0, 59), (1, 0), (2, 0)].map(
    ((hour, minute)) => minute_at(hour, minute)
  )
  expect minutes.map(it => Limits { periods }.at(it)) == [none, 0, 0, 300, 300, 700, none]
  expect minutes.map(it => Limits { site_kw: 600, periods }.at(it))
    == [600, 0, 0, 300, 300, 600, 600]
  expect Limits {}.at(0) is none
}
