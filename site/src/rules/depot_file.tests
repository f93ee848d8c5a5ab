import ../testing/builders { choose }
import ./limits { Limits }
import ./samples { Sample }

test "each sample reads back as it was written" {
  depot = each(Sample.all).depot()
  expect read_depot(json.encode(depot)) == depot
}

test "a stray choice is named before a bad limit" {
  depot = Depot { ..choose(Sample.village.depot(), "3", bay: 5), limits: Limits { site_kw: 60 } }
  bad_limit = json.encode(depot).replace(`"site_kw":60`, `"site_kw":0`)
  expect read_depot(bad_limit) fails Flaw.bad_site_limit
  both = bad_limit.replace(`"chosen_bay":5`, `"chosen_bay":6`)
  expect read_depot(both) fails Flaw.stray_choice("Bay 6", "3")
}
