// The dialog in which a bus is added or changed. A stray click outside mustn't close it.
import editing { Draft }
import unicode
import widgets/dialog
import ../rules/fleet {
  Body, Bus, KilowattHours, Kilowatts, Name, Socket, max_buses, stay_between, stay_rule,
  time_of_day,
}
import ../state/plan
import ../state/roster
import ./words

pub view BusDialog() {
  entry = roster.entry else return
  title = if entry.replaces is some(name) { "Bus {name}" } else { "A new bus" }

  <dialog.AlertDialog aria-label={title} on.close={roster.close()}>
    <h2>{title}</h2>
    <BusForm bus={entry.bus}/>
  </dialog.AlertDialog>
}

view BusForm(bus: Bus) {
  var name: Text = bus.name
  var body = bus.body
  var socket = bus.socket
  var arrives = some(time_of_day(bus.arrives))
  var leaves = some(time_of_day(bus.leaves))
  var need = Draft<KilowattHours>.of(bus.need_kwh)
  var intake = Draft<Kilowatts>.of(bus.intake_kw)
  var chosen_bay = bus.chosen_bay
  var chosen_post = bus.chosen_post
  var problem = ""

  // The choices as the planner left them, which the fields can't show while a piece is gone.
  var meant_bay = bus.chosen_bay
  var meant_post = bus.chosen_post

  // Another tab may remove a piece that's chosen here, and its Undo may bring the choice back. A
  // new piece that just has the same name doesn't get it.
  task follow_the_depot {
    restart on plan.saved

    if @chosen_bay is some(number) and not plan.saved.yard.has_bay(number) { @chosen_bay = none }
    if @chosen_post is some(number) and not plan.saved.yard.has_post(number) { @chosen_post = none }
    stored = roster.stored else return
    if stored.chosen_bay == @meant_bay { @chosen_bay = @meant_bay }
    if stored.chosen_post == @meant_post { @chosen_post = @meant_post }
  }

  // A warning goes when the bus changes yet again, or the next one would pass unnoticed.
  task clear_warning {
    restart on roster.stored

    @problem = ""
  }

  // Returns what's wrong, or nothing if the bus was saved.
  fn save() -> Text {
    trimmed = Name.of(unicode.trim(@name)) else return "Give the bus a name of up to 24 characters."
    has_blank = @need.text().is_blank() or @intake.text().is_blank()
    (some(from), some(to), false) =
      (@arrives, @leaves, has_blank) else return "Fill in every field."
    need_kwh = @need.value() else return words.need_rule
    intake_kw = @intake.value() else return words.power_rule
    stay = stay_between(from, to) else return stay_rule
    entered = Bus {
      name: trimmed,
      body: @body,
      socket: @socket,
      arrives: stay.0,
      leaves: stay.1,
      need_kwh,
      intake_kw,
      chosen_bay: @chosen_bay,
      chosen_post: @chosen_post,
    }

    roster.save(entered) catch refusal { return refusal.explain(entered) }
    ""
  }

  fn submit() {
    @problem = save()
    if not @problem.is_empty() { Window.scroll_into_view("bus-problem") }
  }

  <form on.submit={submit()} on.input={@problem = ""}>
    <div class="pair">
      <label>"Name" <input value={edit @name} autocomplete="off" autofocus/></label>
      <label>
        "Body"
        <select value={edit @body}>
          for choice in Body.all { <option value={choice.name}>{choice.label}</option> }
        </select>
      </label>
      <label>"Arrives" <input type="time" value={edit @arrives}/></label>
      <label>"Leaves" <input type="time" value={edit @leaves}/></label>
      <label>"Needs (kWh)" <input inputmode="numeric" value={edit @need}/></label>
      <label>"Takes up to (kW)" <input inputmode="numeric" value={edit @intake}/></label>
      <label>
        "Bay"
        <select value={edit @chosen_bay} on.change={@meant_bay = @chosen_bay}>
          <option value="">"Any"</option>
          for bay in plan.saved.yard.bays().sorted_by(it => it.number) key bay.number {
            <option value={bay.number}>{bay.name()}</option>
          }
        </select>
      </label>
      <label>
        "Post"
        <select value={edit @chosen_post} on.change={@meant_post = @chosen_post}>
          <option value="">"Any"</option>
          for post in plan.saved.yard.posts().sorted_by(it => it.number) key post.number {
            <option value={post.number}>{post.name()}</option>
          }
        </select>
      </label>
    </div>
    <SocketPicker socket={edit @socket}/>
    if not @problem.is_empty() {
      <p id="bus-problem" class="alert danger" role="alert">{@problem}</p>
    }
    <footer>
      <button type="button" on.click={roster.close()}>"Cancel"</button>
      <button class="primary">"Save"</button>
    </footer>
  </form>
}

// Each choice is where its socket is, round a bus that faces right.
view SocketPicker(edit socket: Socket) {
  <fieldset>
    <legend>"Charging socket"</legend>
    <div class="sockets">
      <div class="outline" aria-hidden="true">"front →"</div>
      for choice in Socket.all {
        <label class="at-{choice.name}">
          <input
            type="radio"
            name="socket"
            checked={@socket == choice}
            on.change={@socket = choice}
          />
          {choice.label}
        </label>
      }
    </div>
  </fieldset>
}
