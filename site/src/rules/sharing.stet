// How a charger divides its power among the buses that are plugged into it.
import json { Json }

pub table Sharing | label: Str {
  evenly          | "Evenly"
  first_out       | "First to leave first"
}

pub Sharing is Json

// `wants` has the kilowatts that each bus could take, in the order that they leave.
pub fn share(rated_kw: Int, wants: [Int], sharing: Sharing) -> List<Int> {
  require rated_kw >= 0 and wants.all(want => want >= 0)
  claim result.size == wants.size
  claim every i in 0..wants.size { 0 <= result[i] <= wants[i] }
  claim result.sum() <= rated_kw

  // No power is held back from a bus that could use it.
  claim result.sum() == rated_kw or every i in 0..wants.size { result[i] == wants[i] }

  var given = List.filled(wants.size, 0), spare = rated_kw
  loop {
    invariant given.size == wants.size and spare >= 0 and given.sum() + spare == rated_kw
    invariant every i in 0..wants.size { 0 <= given[i] <= wants[i] }
    decreases spare

    hungry = count_hungry(given, wants)
    if spare == 0 or hungry == 0 { return given }
    portion = if sharing is :evenly { max(1, spare / hungry) } else { spare }
    spec at_first = spare
    spec given_first = given
    for i, want in wants {
      invariant given.size == wants.size and spare >= 0 and given.sum() + spare == rated_kw
      invariant spare < at_first
        or (spare == at_first and given == given_first and every j in 0..i { given[j] == wants[j] })

      extra = min(min(portion, spare), want - given[i])
      given[i] += extra
      spare -= extra
    }
  }
}

fn count_hungry(given: [Int], wants: [Int]) -> Size {
  require given.size == wants.size
  claim (result == 0) == every i in 0..wants.size { given[i] >= wants[i] }

  var hungry = 0
  for i, want in wants {
    if given[i] < want { hungry += 1 }
  }

  hungry
}

expect share(150, [100, 100], :evenly) == [75, 75]
expect share(150, [100, 20, 0, 100], :evenly) == [65, 20, 0, 65]
expect share(100, [90, 90, 90], :evenly) == [34, 33, 33]
expect share(150, [100, 100, 100], :first_out) == [100, 50, 0]
expect share(150, [30, 40], :first_out) == [30, 40]
expect share(150, [], :evenly) == []
