// Fields for a length and for a charger. Each reports an entry once it's complete and in range.
import widgets/toasts
import ../rules/pieces { Charger, max_cable_length, max_cables, min_cable_length }
import ./figure_input { Figure, FigureInput, Metres }
import ./words

// The length and its limits are in decimetres, and the field shows metres.
pub view LengthField(
  label: Str,
  length: Int,
  least: Int,
  most: Int,
  prefix: Str = "",
  on.change: Int,
) {
  fn enter(entry: Figure?) {
    rule = "{label} must be from {words.metres(least)} to {words.metres(most)}"
    some(:length(metres)) = entry else return refuse("{rule}, in steps of 0.1 m.")
    if least <= metres.units <= most { on.change(metres.units) } else { refuse("{rule}.") }
  }

  <label class="compact">
    {label}
    <FigureInput
      label="{prefix}{label}"
      figure={:length(Metres.units(length))}
      on.enter={enter(value)}
    />
  </label>
}

// `prefix` lets a screen reader tell two sets of these apart.
pub view ChargerFields(charger: Charger, prefix: Str = "", on.change: Charger) {
  fn enter_power(entry: Figure?) {
    some(:power(rated_kw)) = entry else return refuse(words.power_rule)
    on.change(Charger { ..charger, rated_kw })
  }

  <label class="compact">
    "Power"
    <FigureInput
      label="{prefix}Power"
      figure={:power(charger.rated_kw)}
      on.enter={enter_power(value)}
    />
  </label>
  <label class="compact">
    "Cables"
    <select
      aria-label="{prefix}Cables"
      value={charger.cables}
      on.change={on.change(Charger { ..charger, cables: value })}
    >
      for count in 1..=max_cables { <option value={count}>"{count}"</option> }
    </select>
  </label>
  <LengthField
    label="Cable length"
    prefix={prefix}
    length={charger.cable_length}
    least={min_cable_length}
    most={max_cable_length}
    on.change={on.change(Charger { ..charger, cable_length: value })}
  />
}

pub fn refuse(rule: Str) { toasts.show(rule, kind: :warning) }
