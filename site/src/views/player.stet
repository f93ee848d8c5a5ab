// Plays the night on the plan, or goes to any time in it.
import icons { Icon }
import ../rules/fleet { clock_text }
import ../state/clock
import ../state/plan
import ./words

pub view Player() {
  live time = clock.minute.map(clock_text) else "Morning"
  live position = clock.minute else clock.end

  <div class="player">
    <button
      class="small play"
      disabled={plan.outcomes.is_empty() and not clock.is_playing}
      on.click={clock.toggle()}
    >
      if clock.is_playing {
        <Icon name={icons.pause}/>"Pause"
      } else {
        <Icon name={icons.play}/>"Play the night"
      }
    </button>
    <input
      type="range"
      aria-label="Time of night"
      aria-valuetext={@time}
      min={clock.start}
      max={clock.end}
      value={@position}
      on.input={clock.show(if value < clock.end { some(value) } else { none })}
    />
    <strong id="time">{@time}</strong>
    if clock.minute is some(minute) { <SiteMeter minute={minute}/> }
  </div>
}

// Nothing is drawn at the night's very end, which isn't a minute of it.
view SiteMeter(minute: Int) {
  draw = plan.draw.get(minute) else 0
  limit = if plan.saved.limits.at(minute) is some(kw) { "limit {words.kw(kw)}" } else { "no limit" }

  <small id="site-meter">"Site {words.kw(draw)}, {limit}"</small>
}
