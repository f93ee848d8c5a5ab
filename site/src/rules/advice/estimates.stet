// What a new post is thought to make up in a zone. Only a whole night with that post can tell.
import ./zones { Zone }

// About how many seats the estimates may try in all, so a large depot's are each shallower.
const effort = 4_000_000

// Where an estimate comes from.
pub type Basis =
  | tonights_matching  // The troubled buses were moved, as if there were no limits.
  | similar_zone       // It's borrowed, since this zone wasn't in the sample.
  | forecast           // The whole fleet was matched afresh, and charged under the limits.

pub data Estimate { zone: Zone, saving: Int, basis: Basis }

pub fn effort_for_each(zones: [Zone]) -> Int { effort / max(1, zones.size) }
