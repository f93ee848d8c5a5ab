# Bus Depot Charger Layout

A web page for planning an electric bus depot. You lay out bays, charger posts and lanes, and list
the buses. The page bends cables round the parked buses, matches buses to bays, and runs the night's
charging. It shows who would leave short and why, and where another post would help most.

It's written in Stet, whose pages are experimental. It has no server, and has been tried only in
Chromium.

    stet run --watch              # serves it at http://127.0.0.1:8080
    stet prove --thorough         # proves the claims
    stet test --thorough --scripts

## Using it

- **Drag** a bay, a post or a lane, and the cables and the verdict follow. Select one to change its
  figures, turn it or duplicate it. A selected post shows the ground and the sockets that it reaches.
- **Add a bus** under the plan, or open a CSV list. Download the list first to see its columns.
- **Play the night,** or read it from the timeline.
- When a bus is short, the violet ground shows where **another post** would help, and one click
  places it at the best spot that was found.
- The depot is kept in the browser, and can be downloaded. Every change can be undone until the page
  is closed. The **?** button lists the keys.

## The rules, and how they're kept

The claims on `Night`, in site/src/rules/night.stet, hold for every depot.

**Proved**

- A post never gives more than its rated power.
- A cable is in one bus at a time, a bus has one cable at most, and a post uses no more cables than
  it has.
- A bus gets power only through a cable, only while it's in the depot, and never more power than it
  can take or more energy than it needs. What it lacks is exactly its need less what it was given.
- In a yard, nothing is outside the fence, no parked bus touches another or a lane, and no post
  stands under a bus, in a lane or on another post. A file that breaks this is refused.

**Checked on every call, by a check that's proved**

- A bus is matched to a cable only if that runs from the post to the plug in its socket, is long
  enough, stays in the yard, and touches no lane and no ground that a parked bus could cover.
- A bus has a bay that's long enough, and no two buses have the same one.

The searches that propose routes and bays aren't proved. If one broke these rules, the page would
report an error and not show that plan.

**Only tested**

- That a route is found whenever there is one, and is the shortest, against a plain search.
- That the matching is good. It equals trying every matching in small random depots, and finds a
  known solution in ones of 48 buses. It's still a heuristic with limited work, so in a large, tight
  depot a bus may be called short where a cleverer matching would fill it.
- Who gets a cable or power first, against a model that goes a minute and a kilowatt at a time.
- The advice. Its shading is an estimate, and its spot is the best of six finalists. The figures that
  it quotes come from a whole night with that post.
- Where each socket is on a bus, the reasons that are given, CSV files, and all that's drawn.

## What the page takes for granted

The brief leaves these open.

- The night runs from noon to noon, and a bay takes one bus a night. Whether a bus can drive to its
  bay isn't checked.
- Bays face north, east, south or west, and take buses up to 12 m or 18 m long. A short bus in a long
  bay stops at the end that its socket is at.
- A cable goes round empty bays too, since a bus may pull in later. Its length is measured on the
  ground, bending 0.2 m clear of each corner, and counts 0.2 m for the plug. Cables may cross.
- A cable passes to a waiting bus when its own leaves, or with a night crew, ten minutes after its own
  is full. The waiting bus that leaves first gets it.
- Charging has no losses and doesn't slow near full, and the site's supply has no limit.
- The matching first parks as many buses as it can, then leaves the least energy missing, and then
  the fewest buses short. Each figure in kWh is rounded up by itself.
- A depot has up to 60 buses, 60 bays, 26 posts and 20 lanes, in a yard up to 150 m square. At that
  size, with 20 m cables and too little power, a change took 0.3 s here and the advice about 15 s, in
  the background.

## The code

site/src/rules has plain functions and their claims, site/src/state has the page's vars, and
site/src/views draws them. The page's tests are in site/src.

It uses Stet's data table, zoomable frame, undo, dialogs, menus, tabs, toasts, tooltips, shortcuts
and file button. It leaves out the table's grid, since a bus's two times have to be checked together
and its socket is easier to pick from a picture, and panes, since the plan zooms instead. The
timeline is a chart, for which there's no part.
