// Turns the estimates into the strips of ground that the plan shades.
import ../geometry { Point, Rect }
import ./estimates { Estimate }

// A strip of spots, at each of which a post would supply about this much of the missing energy.
pub data Patch { area: Rect, saving: Int }

// The spots are `step` apart.
pub data Survey { step: Int, patches: List<Patch> }

// The marked spot is known to save `marked_saving`, so it's shaded even if its estimate was
// nothing.
pub fn survey_of(estimates: [Estimate], step: Int, marked: Point, marked_saving: Int) -> Survey {
  patches = estimates.flat_map(estimate => {
    spots = estimate.zone.spots
    if estimate.saving > 0 { return patches_of(spots, step, estimate.saving) }
    if spots.has(marked) { patches_of(spots, step, marked_saving) } else { [] }
  })

  Survey { step, patches }
}

// Joins the spots that are side by side. They were found a row at a time, from west to east.
fn patches_of(spots: [Point], step: Int, saving: Int) -> List<Patch> {
  var patches = List<Patch>()
  for spot in spots {
    if patches.last() is some(last)
        and last.area.top == spot.y
        and last.area.right + step == spot.x {
      patches[patches.size - 1].area.right = spot.x
    } else {
      patches.push(Patch { area: spot.square(0), saving })
    }
  }

  patches
}
