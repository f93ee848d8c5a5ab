// Samples and files, which replace the depot or take a copy of it.
import browser
import json
import widgets/dialog
import widgets/toasts
import ../rules/depot { Depot }
import ../rules/depot_file { read_depot }
import ../rules/samples { Sample }
import ../rules/timetable { read_timetable, write_timetable }
import ./clock
import ./plan
import ./selection

// The largest depot takes about a fiftieth of this.
const max_file_size = 1_000_000

pub action start_from(sample: Sample) {
  skip if running

  if await may_replace("Replace this depot?") { replace_depot(sample.depot()) }
}

pub action open(file: File) {
  queue if running

  name = Files.name(file)
  if Files.size(file) > max_file_size { return refuse(name, "It's too large.") }
  text = await Files.read_text(file) else return refuse(name, "It isn't UTF-8 text.")
  if name.lower_ascii().ends_with(".csv") {
    fleet = read_timetable(text) catch e { return refuse(name, e.problem) }
    if await may_replace("Replace the buses?") { plan.change(depot => depot.replace_buses(fleet)) }
  } else {
    depot = read_depot(text) catch flaw { return refuse(name, flaw.explain()) }
    if await may_replace("Replace this depot?") { replace_depot(depot) }
  }
}

// Undo doesn't outlast the page, so someone's own work isn't replaced without asking.
fn may_replace(question: Str) -> Bool {
  if Sample.all.any(sample => sample.depot() == plan.saved) { return true }
  detail = "Undo brings back what's here now, until you close the page or edit in another tab."
  await dialog.confirm(question, detail: detail, accept: "Replace")
}

fn replace_depot(replacement: Depot) {
  selection.select(none)
  clock.show(none)
  plan.change(depot => depot = replacement)
}

fn refuse(name: Str, problem: Str) {
  toasts.show("{name} wasn't opened. {problem}", kind: :error, duration: 12s)
}

pub fn download_depot() {
  Files.download(File([json.encode(plan.saved)], "depot.json"))
}

pub fn download_buses() {
  Files.download(File([write_timetable(plan.saved.fleet)], "buses.csv"))
}
