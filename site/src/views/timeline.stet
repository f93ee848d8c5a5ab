// The whole night at a glance: the site's draw, then each post's power with its buses under it.
import ../rules/fleet { clock_text }
import ../rules/night { Station }
import ../rules/outcomes { Outcome, Stretch, peak_kw }
import ../rules/pieces { Piece }
import ../state/clock
import ../state/plan
import ../state/selection
import ./place { Pin, Place }
import ./words

pub view Timeline() {
  live unplugged = plan.outcomes.filter(outcome => outcome.post is none)

  if plan.outcomes.is_empty() {
    <p class="empty">"Add some buses to see their night."</p>
    return
  }

  <div id="timeline" style.--hours="{(clock.end - clock.start) / 60}">
    <Hours/>
    <div id="site" class="group"><SiteLine/></div>
    if not @unplugged.is_empty() {
      <div class="group">
        <div class="line heading"><strong class="who">"No cable"</strong></div>
        for outcome in @unplugged key outcome.bus.name { <BusLine outcome={outcome}/> }
      </div>
    }
    for station in plan.stations key station.post.number {
      served = plan.outcomes.filter(outcome => outcome.post == some(station.post))
      <div class="group" data-post={station.post.letter()}>
        <PostLine station={station}/>
        for outcome in served key outcome.bus.name { <BusLine outcome={outcome}/> }
      </div>
    }
    if clock.minute is some(minute) {
      <div class="line playhead">
        <div class="track"><i style.left="{percent_along(minute)}%"></i></div>
      </div>
    }
    <Key/>
  </div>
}

fn percent_along(minute: Int) -> F64 {
  100.0 * F64(minute - clock.start) / F64(clock.end - clock.start)
}

view Hours() {
  <div class="line hours" aria-hidden="true">
    <div class="track">
      for minute in clock.start..clock.end + 1 by 60 {
        <span style.left="{percent_along(minute)}%">{clock_text(minute)[..2]}</span>
      }
    </div>
  </div>
}

// A drawing whose x is the minute of the night, and whose y is kilowatts, upward from 0.
view Track(top_kw: Int, children: view()) {
  <svg
    class="track"
    viewBox="{clock.start} {-top_kw} {clock.end - clock.start} {top_kw}"
    preserveAspectRatio="none"
    aria-hidden="true"
  >
    children()
  </svg>
}

fn bar(from: Int, to: Int, kw: Int) -> Text {
  if kw == 0 { "" } else { "M{from} 0V{-kw}H{to}V0z" }
}

// The stretches of the hours that are shown in which a power stays the same, and isn't none.
fn levels(kw_at: fn(Int) -> Int?) -> List<Stretch> {
  var found = List<Stretch>()
  for minute in clock.start..clock.end {
    kw = kw_at(minute) else continue
    if found.last() is some(last) and last.to == minute and last.kw == kw {
      found[found.size - 1].to += 1
    } else {
      found.push(Stretch { from: minute, to: minute + 1, kw })
    }
  }

  found
}

// The line steps from each level to the next, and breaks off where there's none.
fn line_along(steps: [Stretch]) -> Text {
  var path = ""
  for i, step in steps {
    is_joined = i > 0 and steps[i - 1].to == step.from
    path.add(if is_joined { "V{-step.kw}H{step.to}" } else { "M{step.from} {-step.kw}H{step.to}" })
  }

  path
}

view SiteLine() {
  live draw = levels(minute => plan.draw[minute])
  live limit = levels(minute => plan.saved.limits.at(minute))

  <div class="line heading">
    <span class="who"><strong>"Site"</strong></span>
    <Track top_kw={(@draw + @limit).map(it => it.kw).filter(kw => kw > 0).max() else 1}>
      <path class="load" d={@draw.map(it => bar(it.from, it.to, it.kw)).join("")}/>
      if not @limit.is_empty() { <path class="rating" d={line_along(@limit)}/> }
    </Track>
    <span class="end">"Peak {words.kw(plan.peak_kw)}"</span>
  </div>
}

view PostLine(station: Station) {
  charger = station.post.charger

  <div class="line heading" class.selected={selection.has(:post(station.post))}>
    <Who name={station.post.name()} piece={Piece.post(station.post)}>
      <small>{Int(charger.cables).with_noun("cable", "cables")}</small>
    </Who>
    <Track top_kw={charger.rated_kw}>
      <path class="rating" d="M{clock.start} {-charger.rated_kw}H{clock.end}"/>
      <path
        class="load"
        d={station.run.spells.map(it => bar(it.from, it.to, it.kw.sum())).join("")}
      />
    </Track>
    <span class="end">"Peak {peak_kw([station])} of {charger.rated_kw} kW"</span>
  </div>
}

view BusLine(outcome: Outcome) {
  bus = outcome.bus
  piece = outcome.bay.map(bay => Piece.bay(bay))
  top = bus.intake_kw

  <div
    class="line"
    class.short={not outcome.is_ready()}
    class.selected={piece is some(bay) and selection.has(bay)}
    data-line={bus.name}
  >
    <Who name={bus.name} piece={piece}>
      <small class.chosen={outcome.is_in_chosen_bay()}>
        <Place name={piece?.name() else "No bay"} is_chosen={outcome.is_in_chosen_bay()}/>
      </small>
      if outcome.post is some(post) and outcome.is_at_chosen_post() {
        <small class="chosen"><Place name={post.name()} is_chosen={true}/></small>
      }
    </Who>
    <Track top_kw={top}>
      <path class="stay" d={bar(bus.arrives, bus.leaves, top)}/>
      <path class="power" d={outcome.stretches().map(it => bar(it.from, it.to, it.kw)).join("")}/>
      if outcome.full_at() is some(full) { <path class="full" d={bar(full, bus.leaves, top)}/> }
    </Track>
    <span class="end">{words.result(outcome)}</span>
  </div>
}

view Who(name: Str, piece: Piece?, children: view()) {
  <button
    class="plain who"
    aria-label="Find {name}"
    disabled={piece is none}
    on.click={selection.point_out(piece else return)}
  >
    <strong>{name}</strong>
    children()
  </button>
}

view Key() {
  <p class="key">
    <span><i class="power"></i>"Charging, where a full bar is all that the bus can take"</span>
    <span><i class="full"></i>"Full"</span>
    <span><i class="stay"></i>"Parked"</span>
    <span><i class="load"></i>"The site's or a post's power, under its dashed limit"</span>
    if plan.outcomes.any(it => it.is_in_chosen_bay() or it.is_at_chosen_post()) {
      <span><Pin/>" A bay or post that you chose"</span>
    }
  </p>
}
