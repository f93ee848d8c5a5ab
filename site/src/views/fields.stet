// Fields for a length and for a charger. Each reports an entry once it's complete and in range.
//
// A typed figure is tied to a draft, since in any other field Stet keeps a bad entry from the
// handler, and says only "This isn't valid." After each entry, the field shows what's in force.
import editing { Draft }
import widgets/toasts
import ../rules/fleet { Kilowatts }
import ../rules/pieces { Charger, max_cable_length, max_cables, min_cable_length }
import ./words

type Metres = Decimal(1)

// The length and its limits are in decimetres, and the field shows metres.
pub view LengthField(
  label: Str,
  length: Int,
  least: Int,
  most: Int,
  prefix: Str = "",
  on.change: Int,
) {
  var draft = Draft.of(Metres.units(length))

  task follow_length {
    restart on length

    @draft.set(Metres.units(length))
  }

  fn enter() {
    entry = @draft.value()
    @draft.set(Metres.units(length))
    rule = "{label} must be from {words.metres(least)} to {words.metres(most)}"
    metres = entry else return refuse("{rule}, in steps of 0.1 m.")
    if least <= metres.units <= most { on.change(metres.units) } else { refuse("{rule}.") }
  }

  <label class="compact">
    {label}
    <span class="input">
      <input
        aria-label="{prefix}{label}"
        inputmode="decimal"
        value={edit @draft}
        on.change={enter()}
      />
      "m"
    </span>
  </label>
}

view PowerField(power: Kilowatts, prefix: Str, on.change: Kilowatts) {
  var draft = Draft<Kilowatts>.of(power)

  task follow_power {
    restart on power

    @draft.set(power)
  }

  fn enter() {
    entry = @draft.value()
    @draft.set(power)
    on.change(entry else return refuse(words.power_rule))
  }

  <label class="compact">
    "Power"
    <span class="input">
      <input
        aria-label="{prefix}Power"
        inputmode="numeric"
        value={edit @draft}
        on.change={enter()}
      />
      "kW"
    </span>
  </label>
}

// `prefix` lets a screen reader tell two sets of these apart.
pub view ChargerFields(charger: Charger, prefix: Str = "", on.change: Charger) {
  <PowerField
    prefix={prefix}
    power={charger.rated_kw}
    on.change={on.change(Charger { ..charger, rated_kw: value })}
  />
  <label class="compact">
    "Cables"
    <select
      aria-label="{prefix}Cables"
      value={charger.cables}
      on.change={on.change(Charger { ..charger, cables: value })}
    >
      for count in 1..=max_cables { <option value={count}>"{count}"</option> }
    </select>
  </label>
  <LengthField
    label="Cable length"
    prefix={prefix}
    length={charger.cable_length}
    least={min_cable_length}
    most={max_cable_length}
    on.change={on.change(Charger { ..charger, cable_length: value })}
  />
}

pub fn refuse(rule: Str) { toasts.show(rule, kind: :warning) }
