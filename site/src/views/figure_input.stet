// A box in which a figure is typed. After each entry, it shows the figure that's in force.
//
// It's tied to a draft, since in any other field Stet keeps a bad entry from the handler, and says
// only "This isn't valid." A draft can't be generic, so each kind of figure is a case.
import editing { Draft }
import ../rules/fleet { Kilowatts }
import ../rules/limits { SiteKilowatts }

pub type Metres = Decimal(1)

// It may be blank, and a draft can only open up an optional that's in a record.
pub data SiteLimit { kw: SiteKilowatts? }

pub type Figure = length(Metres) | power(Kilowatts) | site_limit(SiteLimit)

// `on.enter` gets a figure of the same kind, or none if what was typed isn't one.
pub view FigureInput(label: Str, figure: Figure, on.enter: Figure?) {
  var draft = Draft.of(figure)

  task follow_figure {
    restart on figure

    @draft.set(figure)
  }

  fn enter() {
    entry = @draft.value()
    @draft.set(figure)
    on.enter(entry)
  }

  <span class="input">
    match figure {
      :length(_) => {
        <input
          aria-label={label}
          inputmode="decimal"
          value={edit @draft.length}
          on.change={enter()}
        />
        "m"
      }
      :power(_) => {
        <input
          aria-label={label}
          inputmode="numeric"
          value={edit @draft.power}
          on.change={enter()}
        />
        "kW"
      }
      :site_limit(_) => {
        <input
          aria-label={label}
          inputmode="numeric"
          placeholder="None"
          value={edit @draft.site_limit.kw}
          on.change={enter()}
        />
        "kW"
      }
    }
  </span>
}
