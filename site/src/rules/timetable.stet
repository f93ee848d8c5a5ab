// The fleet as a CSV file, to go to and from a spreadsheet.
import csv
import time { TimeOfDay }
import unicode
import ./depot { Fleet }
import ./fleet {
  Body, Bus, KilowattHours, Kilowatts, Name, Socket, clock_text, stay_between, stay_rule,
}

pub data BadTimetable { problem: Text }

data Line {
  name: Name,
  body: Body,
  socket: Socket,
  arrives: Text,
  leaves: Text,
  need_kwh: KilowattHours,
  intake_kw: Kilowatts,
}

Line is csv.Csv

pub fn write_timetable(fleet: Fleet) -> Text {
  var out = csv.Writer.for_people(',', [:words])
  out.write_header<Line>()
  for bus in fleet.buses {
    times = [clock_text(bus.arrives), clock_text(bus.leaves)]

    // A depot's file may have spaces round a name, and "9 " would come back as "'9".
    name: Text = unicode.trim(bus.name)
    out.write_row(
      [name, bus.body.name, bus.socket.name] + times + ["{bus.need_kwh}", "{bus.intake_kw}"]
    )
  }

  // Without this mark, Excel doesn't read the file as UTF-8.
  "\u{feff}{out.take_text()}"
}

pub fn read_timetable(text: Str) -> Fleet {
  options = csv.RecordOptions { trim_cells: true, unescape_formulas: true }
  separator: u8 = if text.cut('\n').0.has(';') { ';' } else { ',' }
  lines = csv.decode<Line>(text, separator, options) catch e {
    fail BadTimetable { problem: "{e}" }
  }

  if lines.is_empty() { fail BadTimetable { problem: "It has no buses." } }

  var fleet = Fleet()
  for line in lines {
    bus = bus_of(line)
    fleet.add(bus) catch refusal { fail BadTimetable { problem: refusal.explain(bus) } }
  }

  fleet
}

fn bus_of(line: Line) -> Bus {
  (arrives, leaves) = stay_between(read_time(line.arrives), read_time(line.leaves))
    else fail BadTimetable { problem: "Look at {line.name}. {stay_rule}" }
  Bus {
    name: unicode.trim(line.name),
    body: line.body,
    socket: line.socket,
    arrives,
    leaves,
    need_kwh: line.need_kwh,
    intake_kw: line.intake_kw,
  }
}

// A spreadsheet drops the first zero of 05:30.
fn read_time(text: Str) -> TimeOfDay {
  padded = if text.find(':') == some(1) { "0{text}" } else { "{text}" }
  TimeOfDay.parse(padded) else fail BadTimetable { problem: "“{text}” isn't a time such as 21:30." }
}
