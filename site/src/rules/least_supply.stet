// Finds a site limit that costs no bus anything, while 1 kW less would.
import ./limits { Limits, SiteKilowatts }
import ./night { Night, Station }
import ./outcomes { peak_kw }
import ./site { charge_site }

// This is none if nothing is drawn with no site limit. The night's own site limit plays no part.
//
// With a crew, less power can happen to do a bus good, so several limits may fit. Halving the gap
// between one that's enough and one that isn't always ends at the same one of them.
pub fn least_supply(night: Night) -> SiteKilowatts? {
  // That the peak is always enough, and that 0 kW never is, are only tested.
  spec usual = stations_under(night, none)
  claim if result is some(kw) { kw == peak_kw(usual) or is_enough(night, kw, usual) }
  claim if result is some(kw) { kw == 1 or not is_enough(night, kw - 1, usual) }

  blank = stations_under(night, none)
  var enough = try SiteKilowatts.of(peak_kw(blank)), too_little = 0
  while enough - too_little > 1 {
    // The answer stays between a limit that's too little and one that's enough.
    invariant enough == peak_kw(blank) or is_enough(night, enough, blank)

    // The two ends that it starts from are never tried.
    invariant too_little == 0 or not is_enough(night, too_little, blank)

    middle = (too_little + enough) / 2
    if is_enough(night, middle, blank) { enough = middle } else { too_little = middle }
  }

  enough
}

fn stations_under(night: Night, site_kw: SiteKilowatts?) -> List<Station> {
  lineups = night.unlimited.map(station => station.lineup())
  charge_site(lineups, night.policy, Limits { ..night.limits, site_kw })
}

// Whether no bus lacks more under this limit than it does at the `blank` stations.
fn is_enough(night: Night, site_kw: SiteKilowatts, blank: [Station]) -> Bool {
  for p, station in stations_under(night, site_kw) {
    for k, missing in station.run.missing {
      if missing > blank[p].run.missing[k] { return false }
    }
  }

  true
}
