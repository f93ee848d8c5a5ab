// Starting from a sample, and opening or downloading a file.
import json
import test_tabs { css, open_tab }
import ./rules/depot { Depot }
import ./rules/limits { Limits }
import ./rules/samples { Sample }
import ./testing/builders { choose, period }
import ./testing/tabs {
  figures, open_depot, open_file, saved_depot, small_depot, start_from, visit_with,
}

with test_tabs

test "a sample replaces another at once, but asks before it replaces someone's work" {
  tab = open_tab("/")
  start_from(tab, "Village garage, 5 buses")
  expect tab.is_visible("Buses (5)")
  tab.click("A night crew moves cables")
  start_from(tab, "An empty yard")
  tab.click("Cancel")
  expect tab.is_visible("Buses (5)")
  start_from(tab, "An empty yard")
  tab.click("Replace")
  expect tab.is_visible("No buses yet")
  tab.click("Undo")
  expect tab.is_visible("Buses (5)") and not tab.is_checked("A night crew moves cables")
}

test "a depot that's downloaded opens in another browser" {
  tab = open_depot(small_depot())
  tab.click("Download")
  tab.click("The whole depot")
  other = open_tab("/", browser: "phone")
  open_file(other, "depot.json", tab.downloads()[0].text())
  expect saved_depot(other) == small_depot()
}

test "the buses go out to a spreadsheet and come back changed, and the yard stays" {
  tab = open_depot(small_depot())
  tab.click("Download")
  tab.click("The buses, as CSV")
  sheet = tab.downloads()[0].text()
  expect sheet.lines()[1] == "Early,rigid,nose,22:00,02:00,150,150"
  open_file(tab, "Buses.CSV", sheet.replace("02:00", "5:00"))
  tab.click("Replace")
  expect tab.is_visible("Every bus is ready") and saved_depot(tab).yard == small_depot().yard
}

test "a file that breaks a rule is refused" {
  tab = open_depot(small_depot())
  open_file(tab, "overlap.json", json.encode(small_depot()).replace("135", "110"))
  expect tab.is_visible("overlap.json wasn't opened. It isn't a depot from this page.")
  open_file(tab, "none.csv", "name,body,socket,arrives,leaves,need_kwh,intake_kw\n")
  expect tab.is_visible("none.csv wasn't opened. It has no buses.")
  expect saved_depot(tab) == small_depot()
}

// The small depot in the oldest form that a user may have, with no fields for limits or choices.
const oldest_file = `{"yard":{"width":400,"depth":300,"pieces":[`
  + `{"type":"bay","number":1,"x":100,"y":100,"heading":"north","body":"rigid"},`
  + `{"type":"bay","number":2,"x":135,"y":100,"heading":"north","body":"rigid"},`
  + `{"type":"post","number":1,"x":130,"y":80,"charger":{"rated_kw":50,"cables":2,"cable_length":80}},`
  + `{"type":"lane","number":1,"x":0,"y":230,"width":300,"depth":50}]},"fleet":{"buses":[`
  + `{"name":"Early","body":"rigid","socket":"nose","arrives":600,"leaves":840,"need_kwh":150,"intake_kw":150},`
  + `{"name":"Late","body":"rigid","socket":"nose","arrives":600,"leaves":1080,"need_kwh":200,"intake_kw":150}]},`
  + `"policy":{"sharing":"evenly","has_crew":false}}`

fn limited_depot() -> Depot {
  Depot { ..small_depot(), limits: Limits { site_kw: 40, periods: [period(22, 23, 7)] } }
}

test "a depot with no field for limits has none, from a file or from the browser" {
  tab = open_depot(limited_depot())
  open_file(tab, "depot.json", oldest_file)
  tab.click("Replace")
  expect saved_depot(tab) == small_depot() and saved_depot(tab).limits.is_empty()

  visit_with(tab, oldest_file)
  expect figures(tab) == ["1 of 2", "50 kWh", "50 kW"]
}

test "a list of buses keeps the limits, and a sample has none" {
  tab = open_depot(limited_depot())
  header = "name,body,socket,arrives,leaves,need_kwh,intake_kw"
  open_file(tab, "buses.csv", "{header}\n7,rigid,nose,22:00,02:00,150,150\n")
  tab.click("Replace")
  expect tab.is_visible("Buses (1)") and saved_depot(tab).limits == limited_depot().limits

  start_from(tab, "Village garage, 5 buses")
  tab.click("Replace")
  expect saved_depot(tab).limits.is_empty()
}

test "a file with a bad limit or period is refused with the rule that it breaks" {
  set_time_limit(2m)
  site_rule = "Site limit must be a whole number from 1 to 26,000 kW, or blank for none."
  limit_rule = "A period's limit must be a whole number from 0 to 26,000 kW."
  times_rule = "A period has to end after it starts, in a night that runs from noon to noon."
  hours = `{"from":600,"to":660,"kw":7}`
  (good, bad, rule) = each(
    (`"site_kw":40`, `"site_kw":0`, site_rule),
    (`"site_kw":40`, `"site_kw":26001`, site_rule),
    (`"site_kw":40`, `"site_kw":62.5`, site_rule),
    (`"site_kw":40`, `"site_kw":"abc"`, site_rule),
    (`"kw":7`, `"kw":-1`, limit_rule),
    (`"kw":7`, `"kw":26001`, limit_rule),
    (`,"kw":7`, "", limit_rule),
    (`"to":660`, `"to":600`, times_rule),
    (`"to":660`, `"to":60`, times_rule),
    (`"to":660`, `"to":1441`, times_rule),
    (`"from":600`, `"from":-1`, times_rule),
    (hours, "{hours},{hours},{hours},{hours}", "A depot has up to 3 periods of restricted hours."),
  )

  tab = open_depot(small_depot())
  open_file(tab, "bad.json", json.encode(limited_depot()).replace(good, bad))
  expect tab.is_visible("bad.json wasn't opened. {rule}") and saved_depot(tab) == small_depot()
}

// Where Bay 1 or Post A is renumbered, pieces of other kinds still have the number 1.
test "a file that chooses a bay or post that isn't in its yard is refused, and the page says which" {
  set_time_limit(2m)
  (good, bad, problem) = each(
    (`"chosen_bay":1`, `"chosen_bay":3`, "Bay 3 is chosen for bus Late, but isn't in its yard."),
    (`"chosen_post":1`, `"chosen_post":2`, "Post B is chosen for bus Late, but isn't in its yard."),
    (
      `"bay","number":1`,
      `"bay","number":7`,
      "Bay 1 is chosen for bus Late, but isn't in its yard.",
    ),
    (
      `"post","number":1`,
      `"post","number":7`,
      "Post A is chosen for bus Late, but isn't in its yard.",
    ),
    (`"chosen_bay":1`, `"chosen_bay":61`, "It chooses a bay that isn't in its yard."),
    (`"chosen_bay":1`, `"chosen_bay":"gate"`, "It chooses a bay that isn't in its yard."),
    (`"chosen_post":1`, `"chosen_post":0`, "It chooses a post that isn't in its yard."),
  )

  tab = open_depot(small_depot())
  chosen = choose(small_depot(), "Late", bay: 1, post: 1)
  open_file(tab, "bad.json", json.encode(chosen).replace(good, bad))
  expect tab.is_visible("bad.json wasn't opened. {problem}") and saved_depot(tab) == small_depot()
}

test "a file's site limit is read, but one whose name is misspelled is ignored with no word" {
  (field, limit, ready, missing) =
    each(("site_kw", "60", "3 of 5", "200 kWh"), ("sitekw", "", "5 of 5", "0 kWh"))
  village = json.encode(Depot { ..Sample.village.depot(), limits: Limits { site_kw: 60 } })
  expect village.contains(`"limits":{"site_kw":60,"periods":[]}`)
  tab = open_tab("/")
  open_file(tab, "village.json", village.replace("site_kw", field))
  expect figures(tab)[..2] == [ready, missing] and tab.value("Site limit") == limit
  expect tab.count(css(".toast")) == 0
}

test "a file of 1,000,000 bytes opens, and one that's larger or isn't UTF-8 is refused" {
  tab = open_tab("/")
  open_file(tab, "big.json", json.encode(small_depot()).pad_end(1_000_000))
  expect saved_depot(tab) == small_depot()

  open_file(tab, "big.json", json.encode(Sample.village.depot()).pad_end(1_000_001))
  expect tab.is_visible("big.json wasn't opened. It's too large.")
  open_file(tab, "buses.csv", [255, 254, 110, 0])
  expect tab.is_visible("buses.csv wasn't opened. It isn't UTF-8 text.")
  expect saved_depot(tab) == small_depot() and not tab.is_visible("Replace")
}
