import ../testing/builders { bay, bus, choose, depot_of, fleet_of, post, yard_of }
import ../testing/random_depots { random_buses }

const header = "name,body,socket,arrives,leaves,need_kwh,intake_kw\n"

fn problem_in(rows: Str) -> Text {
  _ = read_timetable(header + rows) catch e { return e.problem }
  ""
}

test "a fleet reads back as it was written, whatever its buses are called" {
  odd = ["007", "=SUM(A1)", "a, \"b\"", "Zürich; 3", "'9"].map(name => bus(name, 22, 5, 100))
  fleet = fleet_of(random_buses(3, 20) + odd)
  expect read_timetable(write_timetable(fleet)) == fleet
}

test "a spreadsheet's semicolons and short times are understood" {
  text = (header + "7,rigid,tail,22:00:00, 5:00,100,150\n").replace(",", ";")
  expect read_timetable(text).buses == [bus("7", 22, 5, 100, socket: :tail)]
}

test "a bad line says what's wrong" {
  good = "7,rigid,tail,22:00,05:00,100,150\n"
  expect problem_in(good + good) == "Another bus is called 7."
  expect problem_in(good.replace("05:00", "dawn")) == "“dawn” isn't a time such as 21:30."
  expect problem_in(good.replace("05:00", "21:00")) == "Look at 7. {stay_rule}"
  expect problem_in(good.replace("100", "0")).contains("must be from 1 to 1,000 kWh")
  expect problem_in("") == "It has no buses."
}

test "a no-break space doesn't make a bus a different one" {
  row = ",rigid,tail,22:00,05:00,100,150\n"
  expect problem_in("7{row}7\u{a0}{row}") == "Another bus is called 7."
}

test "any name reads back as the form would have taken it" (name: Name) {
  written = write_timetable(fleet_of([bus(name, 22, 5, 100)]))
  expect read_timetable(written).buses[0].name == unicode.trim(name)
}

test "a number with a space beside it reads back without a mark" {
  written = write_timetable(fleet_of([bus(each(" 9", "9 "), 22, 5, 100)]))
  expect read_timetable(written).buses[0].name == "9"
}

test "a list doesn't hold choices, and keeps those of the buses that are still in it" {
  yard = yard_of([bay(1, 100, 100), bay(2, 135, 100), post(1, 130, 80)])
  plain = depot_of(yard, ["a", "b ", "c"].map(name => bus(name, 22, 5, 100)))
  var depot = choose(choose(choose(plain, "a", bay: 1), "b ", bay: 2, post: 1), "c", post: 1)
  expect write_timetable(depot.fleet) == write_timetable(plain.fleet)

  rows = ["new", "b", "a"].map(name => "{name},rigid,tail,23:00,06:00,70,150\n")
  depot.replace_buses(read_timetable(header + rows.join("")))
  listed = depot_of(yard, ["new", "b", "a"].map(name => bus(name, 23, 6, 70, socket: :tail)))
  expect depot == choose(choose(listed, "a", bay: 1), "b", bay: 2, post: 1)
}
