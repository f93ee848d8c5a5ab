// The depots that the page can start from.
import time
import ./charging { Policy }
import ./depot { Depot, Fleet }
import ./fleet { Body, Bus, Minute, Socket, minute_at }
import ./pieces { Bay, Charger, Heading, Lane, Post }
import ./yard { Yard }

pub table Sample | label: Str {
  riverside      | "Riverside, 18 buses"
  village        | "Village garage, 5 buses"
  city           | "City works, 48 buses"
  empty          | "An empty yard"
}

pub fn Sample.depot(self) -> Depot {
  {
    match self {
      :riverside => Depot { yard: riverside_yard(), fleet: riverside_fleet(), policy: Policy {} }
      :village => village()
      :city => city()
      :empty => Depot { yard: Yard(600, 360), fleet: Fleet(), policy: Policy {} }
    }
  } catch _ {
    panic("every sample is tested")
  }
}

fn add_bay(edit yard: Yard, x: Int, y: Int, heading: Heading, body: Body = :rigid) {
  yard.put(:bay(Bay { number: yard.bays().size + 1, x, y, heading, body }))
}

fn add_post(edit yard: Yard, x: Int, y: Int, rated_kw: Int, cables: Int, metres: Int) {
  charger = Charger { rated_kw, cables, cable_length: metres * 10 }
  yard.put(:post(Post { number: yard.posts().size + 1, x, y, charger }))
}

fn add_lane(edit yard: Yard, x: Int, y: Int, width: Int, depth: Int) {
  yard.put(:lane(Lane { number: yard.lanes().size + 1, x, y, width, depth }))
}

fn at(clock: Str) -> Minute {
  time_of_day = time.TimeOfDay.parse(clock) else panic("{clock} isn't a time")
  minute_at(time_of_day.hour, time_of_day.minute)
}

fn bus(name: Str, socket: Socket, arrives: Str, leaves: Str, kwh: Int, body: Body = :rigid) -> Bus {
  Bus {
    name,
    body,
    socket,
    arrives: at(arrives),
    leaves: at(leaves),
    need_kwh: kwh,
    intake_kw: if body is :rigid { 100 } else { 150 },
  }
}

fn fleet_of(buses: [Bus]) -> Fleet {
  var fleet = Fleet()
  for one in buses { fleet.add(one) }
  fleet
}

fn riverside_yard() -> Yard {
  var yard = Yard(660, 390)
  add_lane(edit yard, 0, 165, 660, 60)
  add_lane(edit yard, 365, 0, 55, 390)
  for x in [25, 60, 105, 140, 185, 220, 265, 300] { add_bay(edit yard, x, 35, :north) }
  for x in [25, 60, 105, 140, 185, 220, 265] { add_bay(edit yard, x, 225, :south) }
  for y in [30, 65, 110] { add_bay(edit yard, 435, y, :east, body: :articulated) }
  add_bay(edit yard, 435, 250, :east)
  add_post(edit yard, 100, 15, 150, 4, 11)
  add_post(edit yard, 260, 15, 120, 4, 11)
  add_post(edit yard, 100, 375, 150, 4, 11)
  add_post(edit yard, 220, 375, 150, 3, 9)
  add_post(edit yard, 645, 85, 180, 3, 9)
  yard
}

fn riverside_fleet() -> Fleet {
  fleet_of([
    bus("101", :front_right, "19:10", "05:20", 240),
    bus("102", :front_right, "19:45", "05:35", 265),
    bus("103", :front_right, "20:20", "05:50", 280),
    bus("104", :front_right, "21:05", "06:10", 230),
    bus("105", :front_right, "22:40", "06:25", 310),
    bus("106", :front_right, "23:50", "07:00", 295),
    bus("211", :front_left, "19:30", "05:05", 255),
    bus("212", :front_left, "20:50", "05:45", 300),
    bus("213", :front_left, "22:15", "06:15", 270),
    bus("214", :front_left, "00:25", "06:40", 320),
    bus("321", :nose, "20:00", "05:30", 210),
    bus("322", :nose, "21:35", "06:00", 285),
    bus("323", :nose, "23:10", "06:50", 250),
    bus("431", :rear_right, "21:20", "05:55", 190),
    bus("432", :tail, "22:55", "06:30", 220),
    bus("901", :front_right, "20:30", "05:15", 420, body: :articulated),
    bus("902", :front_left, "22:00", "05:40", 480, body: :articulated),
    bus("903", :front_right, "00:10", "05:00", 580, body: :articulated),
  ])
}

// Its one post has only two cables, so it depends on the night crew.
fn village() -> Depot {
  var yard = Yard(360, 240)
  add_lane(edit yard, 0, 180, 360, 60)
  for x in [70, 105, 140, 185, 220] { add_bay(edit yard, x, 50, :north) }
  add_post(edit yard, 180, 25, 120, 2, 14)
  fleet = fleet_of([
    bus("1", :front_right, "18:30", "06:00", 180),
    bus("2", :front_left, "19:15", "06:20", 210),
    bus("3", :nose, "20:00", "06:45", 160),
    bus("4", :front_right, "21:30", "07:00", 230),
    bus("5", :front_left, "23:00", "07:30", 200),
  ])

  Depot { yard, fleet, policy: Policy { has_crew: true } }
}

// Two rows stand nose to nose, with the posts between them.
fn city() -> Depot {
  var yard = Yard(1160, 480)
  for y in [0, 420] { add_lane(edit yard, 0, y, 1160, 60) }
  add_lane(edit yard, 550, 0, 60, 480)
  for start in [35, 205, 375, 635, 805, 975] {
    for offset in [0, 35, 80, 115] {
      add_bay(edit yard, start + offset, 90, :south)
      add_bay(edit yard, start + offset, 260, :north)
    }

    add_post(edit yard, start + 35, 240, 150, 4, 9)
    add_post(edit yard, start + 115, 240, 150, 4, 9)
  }

  buses = List.filled_by(48, i => {
    socket = if i % 16 == 15 { Socket.rear_left } else { Socket.all[i % 3] }
    (arrives, leaves) = (minute_at(19, i * 37 % 330), minute_at(4, 45 + i * 53 % 150))
    Bus { ..bus("{501 + i}", socket, "22:00", "06:00", 190 + i * 29 % 150), arrives, leaves }
  })

  Depot { yard, fleet: fleet_of(buses), policy: Policy {} }
}
