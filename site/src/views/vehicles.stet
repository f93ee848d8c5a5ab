// The parked buses and their cables.
import ../rules/fleet { to_kwh }
import ../rules/outcomes { Outcome }
import ../rules/pieces { Bay }
import ./shapes { centered_on, path_through }

pub view ParkedBus(outcome: Outcome, bay: Bay) {
  bus = outcome.bus
  socket = bay.socket_point(bus.socket)

  <g class="bus" class.short={not outcome.is_ready()} data-bus={bus.name}>
    <g transform={centered_on(bay.parked(bus.body, bus.socket))}>
      <g transform="rotate({bay.heading.degrees})">
        <Roof length={bus.body.length} percent={100 * (bus.need() - outcome.missing) / bus.need()}/>
      </g>
      <Label outcome={outcome} is_upright={bay.heading is :north | :south}/>
    </g>
    <circle class="socket" cx={socket.x} cy={socket.y} r="2.6"/>
  </g>
}

// The bus faces up, and its roof fills from the back as it charges.
view Roof(length: Int, percent: Int) {
  half = length / 2
  room = length - 17

  <path class="mirrors" d="M-14.5 {7 - half}h29"/>
  <rect class="body" x="-12.5" y={-half} width="25" height={length} rx="4"/>
  <path class="windscreen" d="M-10.5 {10 - half}v-5q10.5 -5 21 0v5z"/>
  <rect class="battery" x="-9.5" y={13 - half} width="19" height={room} rx="2"/>
  <rect
    class="charge"
    x="-9.5"
    y={half - 4 - room * percent / 100}
    width="19"
    height={room * percent / 100}
    rx="2"
  />
  if length > 120 { <path class="bellows" d="M-12.5 30h25m0 3h-25m0 3h25"/> }
}

// A short name reads across the roof, and a long one along it.
view Label(outcome: Outcome, is_upright: Bool) {
  name = outcome.bus.name
  is_long = name.char_count() > 3

  <g transform={if is_upright and is_long { "rotate(-90)" } else { "" }}>
    <text
      class="name"
      class.small={name.char_count() > 12}
      y={if outcome.is_ready() { 0 } else { -4 }}
    >
      {name}
    </text>
    if not outcome.is_ready() {
      <text class="lack" y="5.5">"−{to_kwh(outcome.missing)}"</text>
    }
  </g>
}

pub view Cable(outcome: Outcome) {
  supply = outcome.supply else return
  bay = outcome.bay else return
  path = path_through(supply.route + [bay.socket_point(outcome.bus.socket)])

  <g class="cable" data-cable={outcome.bus.name}>
    <path class="shadow" d={path}/>
    <path class="wire" d={path}/>
  </g>
}
