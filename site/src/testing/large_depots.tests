// Two large depots that have too few posts, which makes their advice slow.
import ../rules/charging { Policy }
import ../rules/depot { Depot }
import ../rules/fleet { Bus }
import ../rules/samples { Sample }
import ../rules/yard { Yard }
import ./builders { bay, depot_of, post }

// City works with every other post gone, 14 m cables on the rest, and a night crew.
pub fn thinned_city() -> Depot {
  var depot = Sample.city.depot()
  for it in depot.yard.posts() {
    depot.yard.put(post(it.number, it.x, it.y, kw: 150, cables: 4, length: 140)) catch _ {
      panic("the post stays where it was")
    }

    if it.number % 2 == 0 { depot.remove_piece(:post(it)) }
  }

  Depot { ..depot, policy: Policy { has_crew: true } }
}

// Two rows of 30 bays, with eight posts between them, for 60 buses and a night crew.
pub fn long_rows() -> Depot {
  pieces = List.filled_by(30, i => bay(i + 1, 20 + 40 * i, 20, heading: :south))
    + List.filled_by(30, i => bay(i + 31, 20 + 40 * i, 190))
    + List.filled_by(8, i => post(i + 1, 95 + 150 * i, 170, kw: 150, length: 140))
  var yard = Yard(1240, 340)
  for piece in pieces {
    yard.put(piece) catch _ { panic("{piece.name()} doesn't fit") }
  }

  buses = Sample.city.depot().fleet.buses
  copies = List.filled_by(12, i => Bus { ..buses[i], name: "{549 + i}" })
  depot_of(yard, buses + copies, policy: Policy { has_crew: true })
}
