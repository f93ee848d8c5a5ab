// The dialog in which a bus is added or changed. A stray click outside mustn't close it.
import editing { Draft }
import unicode
import widgets/dialog
import ../rules/fleet {
  Body, Bus, KilowattHours, Kilowatts, Name, Socket, stay_between, stay_rule, time_of_day,
}
import ../state/plan
import ../state/roster
import ./choice_field { Choice, ChoiceField, Offered }
import ./words

pub view BusDialog() {
  entry = roster.entry else return
  title = if entry.old_name is some(name) { "Bus {name}" } else { "A new bus" }

  <dialog.AlertDialog aria-label={title} on.close={roster.close()}>
    <h2>{title}</h2>
    <BusForm bus={entry.bus}/>
  </dialog.AlertDialog>
}

view BusForm(bus: Bus) {
  var name: Text = bus.name
  var body = bus.body
  var socket = bus.socket
  var arrives = some(time_of_day(bus.arrives))
  var leaves = some(time_of_day(bus.leaves))
  var need = Draft<KilowattHours>.of(bus.need_kwh)
  var intake = Draft<Kilowatts>.of(bus.intake_kw)
  var bay = Choice(bus.chosen_bay)
  var post = Choice(bus.chosen_post)
  var problem = ""

  // A warning goes when the bus changes yet again, or the next one would pass unnoticed.
  task clear_warning {
    restart on roster.stored

    @problem = ""
  }

  // Returns what's wrong, or nothing if the bus was saved.
  fn save() -> Text {
    trimmed = Name.of(unicode.trim(@name)) else return "Give the bus a name of up to 24 characters."
    has_blank = @need.text().is_blank() or @intake.text().is_blank()
    (some(from), some(to), false) =
      (@arrives, @leaves, has_blank) else return "Fill in every field."
    need_kwh = @need.value() else return words.need_rule
    intake_kw = @intake.value() else return words.power_rule
    stay = stay_between(from, to) else return stay_rule
    entered = Bus {
      name: trimmed,
      body: @body,
      socket: @socket,
      arrives: stay.0,
      leaves: stay.1,
      need_kwh,
      intake_kw,
      chosen_bay: @bay.in_force(),
      chosen_post: @post.in_force(),
    }

    roster.save(entered) catch refusal { return refusal.explain(entered) }
    ""
  }

  fn submit() {
    @problem = save()
    if not @problem.is_empty() { Window.scroll_into_view("bus-problem") }
  }

  <form on.submit={submit()} on.input={@problem = ""}>
    <div class="pair">
      <label>"Name" <input value={edit @name} autocomplete="off" autofocus/></label>
      <label>
        "Body"
        <select value={edit @body}>
          for kind in Body.all { <option value={kind.name}>{kind.label}</option> }
        </select>
      </label>
      <label>"Arrives" <input type="time" value={edit @arrives}/></label>
      <label>"Leaves" <input type="time" value={edit @leaves}/></label>
      <label>"Needs (kWh)" <input inputmode="numeric" value={edit @need}/></label>
      <label>"Takes up to (kW)" <input inputmode="numeric" value={edit @intake}/></label>
      <ChoiceField
        label="Bay"
        choice={edit @bay}
        offered={plan.saved.yard.bays().map(it => Offered { number: it.number, name: it.name() })}
        saved={roster.stored?.chosen_bay}
      />
      <ChoiceField
        label="Post"
        choice={edit @post}
        offered={plan.saved.yard.posts().map(it => Offered { number: it.number, name: it.name() })}
        saved={roster.stored?.chosen_post}
      />
    </div>
    <SocketPicker socket={edit @socket}/>
    if not @problem.is_empty() {
      <p id="bus-problem" class="alert danger" role="alert">{@problem}</p>
    }
    <footer>
      <button type="button" on.click={roster.close()}>"Cancel"</button>
      <button class="primary">"Save"</button>
    </footer>
  </form>
}

// Each button is where its socket is, round a bus that faces right.
view SocketPicker(edit socket: Socket) {
  <fieldset>
    <legend>"Charging socket"</legend>
    <div class="sockets">
      <div class="outline" aria-hidden="true">"front →"</div>
      for place in Socket.all {
        <label class="at-{place.name}">
          <input type="radio" name="socket" checked={@socket == place} on.change={@socket = place}/>
          {place.label}
        </label>
      }
    </div>
  </fieldset>
}
