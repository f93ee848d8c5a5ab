// Where another post would help most, in words and on the plan.
import icons { Icon }
import ../rules/advice { Suggestion }
import ../rules/advice/remedies { Remedy, remedy_for }
import ../rules/advice/shading { Patch }
import ../state/adviser
import ../state/clock
import ../state/drag
import ../state/plan
import ../state/selection
import ./fields { ChargerFields }
import ./shapes { path_through }
import ./words

const shades = 3

// The shading would hide what a selected post reaches, and distract from the night as it plays.
live is_shaded = clock.minute is none and selection.selected is not some(:post(_))

pub view NextPost() {
  <section id="next-post" class="panel">
    <h2><Icon name={icons.map_pin_plus}/>"Another post"</h2>
    <div class="fields" role="group" aria-label="The new post">
      <ChargerFields
        prefix="New post: "
        charger={adviser.charger}
        on.change={adviser.choose(value)}
      />
    </div>
    <div class="answer">
      match adviser.current {
        none => <p class="muted">"Trying every free spot…"</p>
        some(:too_many_posts) => <p>"The yard has all the posts that it can hold."</p>
        some(:refused) => <p role="alert">
          "A plan with another post broke a rule, so none is suggested. That's a fault in this page."
        </p>
        some(:no_post_helps) => <p>{why_nothing_helps(remedy_for(plan.outcomes))}</p>
        some(:add_post(best, _)) => <Offer best={best}/>
      }
    </div>
  </section>
}

const no_spot = "No spot was found where a post would help."

fn why_nothing_helps(remedy: Remedy) -> Text {
  match remedy {
    :other_choices => "{no_spot} Try changing a short bus's Bay or Post."
    :higher_limits => "{no_spot} Try raising the site's limits."
    :higher_limits_or_other_choices =>
      "{no_spot} Try raising the site's limits, or changing a short bus's Bay or Post."
    :more_bays => "No post would help. Add a bay first."
    :longer_stays => "No post can fill a bus that isn't here for long enough."
    :more_bays_and_longer_stays =>
      "No post would fill these buses. Add a bay, and let the others stay longer."
    :better_post =>
      "No spot was found where a post like this would help. Try more power or longer cables."
  }
}

view Offer(best: Suggestion) {
  saving = words.kwh(best.saving)
  served = best.served().map(outcome => outcome.bus.name).join(", ")
  after = match best.totals.short {
    0 => "every bus would be ready"
    short => "{words.buses(short)} would still leave short"
  }

  <p>"At the marked spot it would make up {saving}, and {after}."</p>
  <small id="takes" class="muted">
    "Buses would be matched afresh, and it would charge {served}."
  </small>
  <button on.click={adviser.accept()}>"Place {best.post.name()} there"</button>
  if @is_shaded {
    <small class="key">"Helps a little" <span><i></i><i></i><i></i></span> "most"</small>
  }
}

// The ground is shaded by how much a post would help there.
pub view Shading() {
  if not @is_shaded { return }

  some(:add_post(_, survey)) = adviser.current else return
  patches = survey.patches
  most = patches.map(patch => patch.saving).max() else return

  for shade in 1..=shades {
    <path
      class="shade shade-{shade}"
      d={outline(patches.filter(it => shade_of(it.saving, most) == shade), survey.step)}
    />
  }
}

// The brightest shade is kept for the spots that are within a tenth of the best.
fn shade_of(saving: Int, most: Int) -> Int {
  if saving * 10 >= most * 9 { 3 } else if saving * 3 >= most { 2 } else { 1 }
}

// Each spot stands for the square of ground round it.
fn outline(patches: [Patch], step: Int) -> Text {
  half = F64(step) / 2.0
  patches
    .map(patch => {
      width = patch.area.width() + step
      "M{F64(patch.area.left) - half} {F64(patch.area.top) - half}h{width}v{step}h{-width}z"
    })
    .join("")
}

// A click on the marker does what the panel's button does.
pub view Marker() {
  some(:add_post(best, _)) = adviser.current else return

  <g id="marker">
    for outcome in best.served() key outcome.bus.name {
      if outcome.supply is some(supply) { <path class="wire" d={path_through(supply.route)}/> }
    }
    <g
      class="pin"
      role="presentation"
      on.pointerdown={drag.keep_from_frame(event)}
      on.click={adviser.accept()}
      transform="translate({best.post.x} {best.post.y})"
    >
      <circle class="pulse" r="12"/>
      <rect x="-7" y="-7" width="14" height="14" rx="3.5"/>
      <path d="M-3.5 0h7M0 -3.5v7"/>
    </g>
  </g>
}
