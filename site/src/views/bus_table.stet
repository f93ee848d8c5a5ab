// The list of buses, with what the night does for each.
import fields
import icons { Icon }
import extra/data_table { column }
import ../rules/fleet { Bus, clock_text }
import ../rules/outcomes { Outcome }
import ../state/plan
import ../state/roster
import ./place { Place }
import ./words

// The times are minutes of the night, so that 23:00 sorts before 01:00.
data Row {
  name: Text,
  body: Text,
  socket: Text,
  arrives: Int,
  leaves: Int,
  need: Int,
  intake: Int,
  place: Text,
  bay: Text,
  post: Text,  // This is empty if it has none.
  is_bay_chosen: Bool,
  is_post_chosen: Bool,
  missing: Int,
  result: Text,
}

Row is fields.Fields

fn row_of(outcome: Outcome) -> Row {
  bus = outcome.bus
  bay = outcome.bay?.name() else "No bay"
  Row {
    name: bus.name,
    body: bus.body.label,
    socket: bus.socket.label,
    arrives: bus.arrives,
    leaves: bus.leaves,
    need: bus.need_kwh,
    intake: bus.intake_kw,
    place: if outcome.post is some(post) { "{bay}, {post.name()}" } else { bay },
    bay,
    post: outcome.post?.name() else "",
    is_bay_chosen: outcome.is_in_chosen_bay(),
    is_post_chosen: outcome.is_at_chosen_post(),
    missing: outcome.missing,
    result: words.result(outcome),
  }
}

pub view BusTable() {
  live columns = [
    column("name", "Bus"),
    column("body", "Body"),
    column("socket", "Socket"),
    column("arrives", "Arrives", numeric: true),
    column("leaves", "Leaves", numeric: true),
    column("need", "Needs", numeric: true),
    column("intake", "Takes up to", numeric: true),
    column("place", "Matched to", also_shows: ["bay", "post", "is_bay_chosen", "is_post_chosen"]),
    column("missing", "Morning", also_shows: ["result"]),
    data_table.actions_column("Actions", width: 96),
  ]
  live table = data_table.table(
    plan.outcomes.map(row_of),
    row => row.name,
    @columns,
    default_sort: "name",
    is_paged: false,
  )

  <data_table.Table table={@table} class="buses" label="Buses" empty="There are no buses yet.">
    view cell(row, field) {
      match field {
        "name" => <span class="name">{row.name}</span>
        "arrives" => "{clock_text(row.arrives)}"
        "leaves" => "{clock_text(row.leaves)}"
        "need" => "{row.need.with_commas()} kWh"
        "intake" => "{row.intake.with_commas()} kW"
        "place" => {
          <Place name={row.bay} is_chosen={row.is_bay_chosen}/>
          if not row.post.is_empty() {
            ", " <Place name={row.post} is_chosen={row.is_post_chosen}/>
          }
        }
        "missing" => <span class={if row.missing > 0 { "short" } else { "ready" }}>
          {row.result}
        </span>
        "actions" => if plan.saved.fleet.find(row.name) is some(bus) { <Actions bus={bus}/> }
        else => "{@table.cell_text(row, field)}"
      }
    }
  </data_table.Table>
}

view Actions(bus: Bus) {
  <div class="actions">
    <button class="ghost icon small" aria-label="Edit {bus.name}" on.click={roster.open(bus)}>
      <Icon name={icons.pencil}/>
    </button>
    <button
      class="ghost icon small"
      aria-label="Remove {bus.name}"
      on.click={roster.remove(bus.name)}
    >
      <Icon name={icons.trash_2}/>
    </button>
  </div>
}
