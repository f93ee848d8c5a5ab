// The parked buses and their cables.
import ../rules/fleet { night_end, to_kwh }
import ../rules/night { Station }
import ../rules/outcomes { Outcome, kw_at }
import ../rules/pieces { Bay }
import ../state/clock
import ./shapes { centered_on, path_through }

pub view ParkedBus(outcome: Outcome, bay: Bay) {
  live energy = outcome.energy_by(clock.minute else night_end)
  live percent = 100 * @energy / outcome.bus.need()
  live is_away = clock.minute is some(minute) and not outcome.is_here_at(minute)
  live note = match clock.minute {
    some(_) => "{@percent}%"
    none => if outcome.is_ready() { "" } else { "−{to_kwh(outcome.missing)}" }
  }

  bus = outcome.bus
  socket = bay.socket_point(bus.socket)

  <g
    class="bus"
    class.short={not outcome.is_ready()}
    class.filling={@percent < 100}
    class.away={@is_away}
    data-bus={bus.name}
  >
    <g transform={centered_on(bay.parked(bus.body, bus.socket))}>
      <g transform="rotate({bay.heading.degrees})">
        <g class="roof"><Roof length={bus.body.length} percent={@percent}/></g>
      </g>
      <Label name={bus.name} note={@note} is_upright={bay.heading is :north | :south}/>
    </g>
    <BayTag bay={bay}/>
    <circle class="socket" cx={socket.x} cy={socket.y} r="2.6"/>
  </g>
}

// A bus hides the number that's painted in its bay, so that's repeated near the bay's tail.
view BayTag(bay: Bay) {
  degrees = bay.heading.degrees
  turn = "rotate({degrees}) translate(0 {bay.body.length / 2 - 15}) rotate({-degrees})"

  <g class="bay-tag" transform="{centered_on(bay.area())} {turn}">
    <text>"bay {bay.number}"</text>
  </g>
}

// The bus faces up, and its roof fills from the back as it charges.
view Roof(length: Int, percent: Int) {
  half = length / 2
  room = length - 17

  <path class="mirrors" d="M-14.5 {7 - half}h29"/>
  <rect class="body" x="-12.5" y={-half} width="25" height={length} rx="4"/>
  <path class="windscreen" d="M-10.5 {10 - half}v-5q10.5 -5 21 0v5z"/>
  <rect class="battery" x="-9.5" y={13 - half} width="19" height={room} rx="2"/>
  <rect
    class="charge"
    x="-9.5"
    y={half - 4 - room * percent / 100}
    width="19"
    height={room * percent / 100}
    rx="2"
  />
  if length > 120 { <path class="bellows" d="M-12.5 30h25m0 3h-25m0 3h25"/> }
}

// A short name reads across the roof, and a long one along it.
view Label(name: Str, note: Str, is_upright: Bool) {
  <g transform="rotate({if is_upright and name.char_count() > 3 { -90 } else { 0 }})">
    <text
      class="name"
      class.small={name.char_count() > 12}
      y={if note.is_empty() { 0 } else { -4 }}
    >
      {name}
    </text>
    <text class="note" y="5.5">{note}</text>
  </g>
}

// The morning's plan shows every route of the night, and dots those whose cable has moved on.
pub view Cable(outcome: Outcome) {
  live kw = if clock.minute is some(minute) { outcome.kw_at(minute) } else { some(0) }

  supply = outcome.supply else return
  bay = outcome.bay else return
  path = path_through(supply.route + [bay.socket_point(outcome.bus.socket)])

  if @kw is some(power) {
    <g
      class="cable"
      class.idle={power == 0 and clock.minute is not none}
      class.passed-on={supply.is_passed_on and clock.minute is none}
      data-cable={outcome.bus.name}
    >
      <path class="shadow" d={path}/>
      <path class="wire" d={path}/>
      if power > 0 {
        <path class="current" class.flowing={clock.is_playing} d={path}/>
      }
    </g>
  }
}

// What a post is giving at the time that's shown.
pub view Meter(station: Station) {
  kw = kw_at(station, clock.minute else return)

  if kw > 0 {
    <g class="meter" transform="translate({station.post.x} {station.post.y})">
      <circle
        r="11"
        pathLength={station.post.charger.rated_kw}
        stroke-dasharray="{kw} 1000"
        transform="rotate(-90)"
      />
      <text y={if station.post.y < 25 { 18 } else { -18 }}>
        "{kw} kW"
      </text>
    </g>
  }
}
