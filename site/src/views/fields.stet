// Fields for a length and for a charger. Each reports an entry once it's complete and in range.
import widgets/toasts
import ../rules/pieces { Charger, max_cable_length, max_cables, min_cable_length }
import ./words

type Metres = Decimal(1)

// The length and its limits are in decimetres, and the field shows metres.
pub view LengthField(
  label: Str,
  length: Int,
  least: Int,
  most: Int,
  prefix: Str = "",
  on.change: Int,
) {
  fn enter(entry: Metres) {
    if least <= entry.units <= most { return on.change(entry.units) }
    toasts.show(
      "{label} must be from {words.metres(least)} to {words.metres(most)}.",
      kind: :warning,
    )
  }

  <label class="compact">
    {label}
    <span class="input">
      <input
        aria-label="{prefix}{label}"
        inputmode="decimal"
        value={Metres.units(length)}
        on.change={enter(value)}
      />
      "m"
    </span>
  </label>
}

// `prefix` lets a screen reader tell two sets of these apart.
pub view ChargerFields(charger: Charger, prefix: Str = "", on.change: Charger) {
  <label class="compact">
    "Power"
    <span class="input">
      <input
        aria-label="{prefix}Power"
        inputmode="numeric"
        value={charger.rated_kw}
        on.change={on.change(Charger { ..charger, rated_kw: value })}
      />
      "kW"
    </span>
  </label>
  <label class="compact">
    "Cables"
    <select
      aria-label="{prefix}Cables"
      value={charger.cables}
      on.change={on.change(Charger { ..charger, cables: value })}
    >
      for count in 1..=max_cables { <option value={count}>"{count}"</option> }
    </select>
  </label>
  <LengthField
    label="Cable length"
    prefix={prefix}
    length={charger.cable_length}
    least={min_cable_length}
    most={max_cable_length}
    on.change={on.change(Charger { ..charger, cable_length: value })}
  />
}
