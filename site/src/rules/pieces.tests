fn bay_facing(heading: Heading, body: Body = :rigid) -> Bay {
  Bay { number: 1, x: 100, y: 200, heading, body }
}

test "a socket on the driver's left turns with the bay" {
  expect bay_facing(:north).socket_point(:front_left) == Point { x: 105, y: 230 }
  expect bay_facing(:east).socket_point(:front_left) == Point { x: 200, y: 205 }
  expect bay_facing(:south).socket_point(:front_left) == Point { x: 130, y: 300 }
  expect bay_facing(:west).socket_point(:front_left) == Point { x: 130, y: 230 }
}

test "each socket is where its name says" {
  plugs = Socket.all.map(socket => bay_facing(:north).plug_point(socket))
  expect plugs.map(plug => (plug.x, plug.y))
    == [(117, 203), (103, 230), (132, 230), (103, 310), (132, 310), (117, 327)]
}

test "in a long bay, the rear sockets are 6 m further back" {
  plugs = Socket.all.map(socket => bay_facing(:north, body: :articulated).plug_point(socket))
  expect plugs.map(plug => (plug.x, plug.y))
    == [(117, 203), (103, 230), (132, 230), (103, 370), (132, 370), (117, 387)]
}

test "a short bus in a long bay stops at its socket's end" {
  bay = bay_facing(:north, body: :articulated)
  expect bay.parked(:rigid, :nose) == Rect { left: 105, top: 205, right: 130, bottom: 325 }
  expect bay.parked(:rigid, :tail) == Rect { left: 105, top: 265, right: 130, bottom: 385 }
  expect not bay_facing(:north).fits(:articulated)
}
