// Samples and files, which replace the depot or take a copy of it.
import browser
import json { Json }
import widgets/dialog
import widgets/toasts
import ../rules/depot { Depot, Fleet, stray_choice }
import ../rules/limits { period_count_rule, period_limit_rule, period_times_rule, site_limit_rule }
import ../rules/samples { Sample }
import ../rules/timetable { read_timetable, write_timetable }
import ../rules/yard { Yard }
import ./clock
import ./plan
import ./selection

// The largest depot takes about a fiftieth of this.
const max_file_size = 1_000_000

pub action start_from(sample: Sample) {
  skip if running

  if await may_replace("Replace this depot?") { replace_depot(sample.depot()) }
}

pub action open(file: File) {
  queue if running

  name = Files.name(file)
  if Files.size(file) > max_file_size { return refuse(name, "It's too large.") }
  text = await Files.read_text(file) else return refuse(name, "It isn't UTF-8 text.")
  if name.lower_ascii().ends_with(".csv") {
    fleet = read_timetable(text) catch e { return refuse(name, e.problem) }
    if await may_replace("Replace the buses?") { plan.change(depot => depot.replace_buses(fleet)) }
  } else {
    depot = json.decode<Depot>(text) catch e {
      return refuse(name, problem_with_choices(text) else problem_at(e.path))
    }

    if await may_replace("Replace this depot?") { replace_depot(depot) }
  }
}

// A depot's yard and fleet, which needn't agree.
data Parts { yard: Yard, fleet: Fleet }
Parts is Json

fn problem_with_choices(text: Str) -> Text? {
  parts = try json.try_decode<Parts>(text)
  for bus in parts.fleet.buses {
    piece = stray_choice(bus, parts.yard) else continue
    return "{piece} is chosen for bus {bus.name}, but isn't in its yard."
  }

  none
}

// `path` is where in a depot's file the reading stopped.
fn problem_at(path: Str) -> Text {
  if path.ends_with(".chosen_bay") { return "It chooses a bay that isn't in its yard." }
  if path.ends_with(".chosen_post") { return "It chooses a post that isn't in its yard." }
  if path.starts_with("limits.site_kw") { return site_limit_rule }
  if path.starts_with("limits.periods[") {
    return if path.ends_with(".kw") { period_limit_rule } else { period_times_rule }
  }

  if path.starts_with("limits") { period_count_rule } else { "It isn't a depot from this page." }
}

// Undo doesn't outlast the page, so someone's own work isn't replaced without asking.
fn may_replace(question: Str) -> Bool {
  if Sample.all.any(sample => sample.depot() == plan.saved) { return true }
  detail = "Undo brings back what's here now, until you close the page or edit in another tab."
  await dialog.confirm(question, detail: detail, accept: "Replace")
}

fn replace_depot(replacement: Depot) {
  selection.select(none)
  clock.show(none)
  plan.change(depot => depot = replacement)
}

fn refuse(name: Str, problem: Str) {
  toasts.show("{name} wasn't opened. {problem}", kind: :error, duration: 12s)
}

pub fn download_depot() {
  Files.download(File([json.encode(plan.saved)], "depot.json"))
}

pub fn download_buses() {
  Files.download(File([write_timetable(plan.saved.fleet)], "buses.csv"))
}
