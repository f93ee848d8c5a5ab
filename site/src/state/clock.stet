// The time of night that the plan shows.
import ../rules/fleet { minute_at }
import ./plan

const minutes_per_second = 45.0

var wanted: Int? = none
pub var is_playing = false

// The whole hours from before the first bus arrives until the last has left.
pub live start = (plan.outcomes.map(it => it.bus.arrives).min() else minute_at(18, 0)) / 60 * 60
pub live end = (plan.outcomes.map(it => it.bus.leaves).max() else minute_at(7, 0)).ceil_div(60) * 60

// While this is none, the plan shows every bus as it will be when it leaves.
pub live minute = @wanted.map(it => it.clamp(@start, @end))

task play {
  run while @is_playing

  var now = F64(@minute else @start)
  var last_frame = await Window.next_frame()
  while now < F64(@end) {
    @wanted = now.to_int_clamped(0, @end)
    frame = await Window.next_frame()

    // A hidden tab gets no frames, and shouldn't skip ahead when it comes back.
    now += min(frame - last_frame, 250.0) / 1000.0 * minutes_per_second
    last_frame = frame
  }

  show(none)
}

pub fn show(time: Int?) {
  @is_playing = false
  @wanted = time
}

pub fn toggle() { @is_playing = not @is_playing }
