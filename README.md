# Bus Depot Charger Layout

A web page for planning an electric bus depot. You lay out bays, charger posts and lanes, and list
the buses. The page bends cables round the parked buses, matches buses to bays, and runs the night's
charging within the site's grid supply. It shows who would leave short and why, where another post
would help most, and the least supply that would do.

It's written in Stet, whose pages are experimental. It has no server, and has been tried only in
Chromium.

    stet run --watch              # serves it at http://127.0.0.1:8080
    stet prove --thorough         # proves the claims
    stet test --thorough --scripts

## Limits

- **"Ready" has no margin.** It's said of a bus that's full in its very last minute. Charging has no
  losses and doesn't slow near full, and a bay's way in isn't checked.
- **Above 6 buses or 4 posts, the matching may miss the least missing energy.** A bus may then be called short where
  a better matching would fill it, even with a post standing idle. The page warns of that.
- **The matching ignores the site's limits,** so changing them moves no bus to another bay or post.
  Another matching may do better under them, and the page warns of that whenever they cost a bus energy.
- **The least supply is for this matching and this way of sharing.** Cleverer scheduling could need
  less. It's what leaves no bus worse off, so a bus that's short anyway stays short.
- **A Site limit above the least supply can still leave a bus short,** so try the figure that will be
  ordered.
- **Neither a bus's reason nor the advice suggests a night crew,** even where one would fill every bus.
- **A field that the page doesn't know, in a depot's file, is ignored.** So a misspelled `site_kw`
  opens with no limit, and no word of it.
- **A bay takes one bus a night,** even if two stays don't overlap.
- **The night runs from noon to noon,** and a stay or a period past noon is refused.

## Using it

- **Drag** a bay, a post or a lane, and the cables and the verdict follow. Select one to change its
  figures, turn it or duplicate it. A selected post shows the ground and the sockets that it reaches.
  With the keys, Tab selects a piece, and Enter goes to its figures.
- A piece moves only as far as the pointer does on the screen, so scrolling or zooming doesn't carry it
  along. A press that slips by up to 4 pixels, or 8 for a finger or a pen, is a click and only selects.
- **Pinch** anywhere on the plan to zoom it. A second finger, even one that misses the plan, puts back
  a piece that the first had begun to drag.
- **Add a bus** under the plan, or open a CSV list. Download the list first to see its columns. A
  bus's form can also give it a bay or a post of its own.
- **Play the night,** or read it from the timeline.
- When a bus is short, the violet ground shows where **another post** would help, and one click
  places it at the best spot that was found.
- The depot is kept in the browser, even if that crashes, and can be downloaded. Every change can be
  undone until the page is closed, or the depot is changed in another tab.
- The **?** button lists the keys. Delete, Backspace, D and R act on the selected piece only while the
  focus is in the yard's panel: the plan, the buttons above it or the strip below it. A piece gets the
  focus when it's clicked, added, placed from the advice or found from the timeline.
- If another tab has changed, renamed or removed a bus since its form was opened, Save warns and
  changes nothing. The next Save keeps what's in the form, unless the bus has changed yet again. A bus
  is known by its name, so one that was renamed stays, and the form's is added beside it. One that was
  changed and changed back brings no warning.
- A refused power, length or need changes nothing, and the page says what would do.
- In a window 1,280 wide or more, the buses' table cuts nothing but a long name.

## Choosing a bus's bay and post

- A bus's form has a **Bay** and a **Post**. Each starts at "Any", even for a new bus that otherwise
  starts out like the last one. The table and the timeline put a pin on a bay or post that was chosen.
- Choices come first. A chosen bay is kept for its bus. Then as many buses as can be are matched to
  their chosen posts, even if that leaves another short or without a bay. The rest is matched round
  them. A bus waits for a cable and shares power as any other does.
- A choice that can't be met is kept, the bus gets nothing in its place, and the verdict says why:
  - If its bay is too short, the bus has no bay, and others may use that one.
  - If several buses that fit a bay choose it, one parks there and the others have no bay. That's one
    whose chosen post reaches it there, if there's any, and then whichever leaves the least missing.
  - If its post reaches it in no bay that it can have, it has no cable, and parks as any bus does.
- The advice keeps to the choices too, so its new post never charges a bus that has a chosen one.
- A choice stays when its bay or post is moved or changed, and when its bus is edited or renamed.
  Removing the bay or post sets it back to "Any", in the same step of Undo, and in any form that's open.
  If Undo in another tab brings a saved choice back, the form has it again, unless it was changed there.
- Choices are part of the depot. The samples and older depots have none, and a file that chooses a bay
  or post that isn't in its yard is refused. The CSV list doesn't hold them, and opening one keeps the
  choices of the buses whose names are still in it.

## The site's supply

- **Site limit** is a whole number from 1 to 26,000 kW, or blank for none. Up to three periods of
  **restricted hours** each have a limit from 0 to 26,000 kW, from their first minute until just before
  their end. Like a stay, one from 12:00 to 12:00 lasts the whole night. In each minute the lowest
  limit that applies is in force. A refused entry or file changes nothing, and the page says why.
- If another tab has changed or removed a period since its form was opened, Save warns and changes
  nothing. The next Save adds the form's period beside the others, if there's room.
- The posts together never draw more than that. If they would, it's divided among all the buses by
  Share power, and none gets more than its post would have given. Odd kilowatts go to those that leave
  first, and ties go by name. A bus keeps its cable while it gets no power.
- A bus that lacks more than it would with no limits says how much more. If it would be short anyway,
  the reason that it would have then comes first, though a wait for a cable is given as it is under
  the limits. A bus that they keep from ever getting a cable is still listed with its post.
- **Least supply** is a Site limit at which no bus lacks more than with that field blank, while at 1 kW
  less some bus does. The restricted hours apply either way. If several limits fit, it's always the
  same one, which may not be the lowest.
- The timeline's first row has the site's draw under its limit. While the night plays, both are shown
  under the time.
- Whenever a bus is short, the advice looks for a post that makes up energy under the limits, even if
  every bus would be ready without them. Its figures and its shading are under the limits too. The
  matching still ignores them, so a post only helps where that happens to give it a bus.
- The limits are part of the depot, and a list of buses that's opened keeps them. The samples, and
  depots that were saved before there were limits, have none.

## The rules, and how they're kept

The claims on `Night`, in site/src/rules/night.stet, hold for every night that the page shows.

**Proved, of the night**

- A post never gives more than its rated power.
- In no minute do the posts together draw more than the lowest limit that applies.
- A cable is in one bus at a time, a bus has one cable at most, and a post uses no more cables than
  it has.
- A bus gets power only through a cable, only while it's in the depot, and never more power than it
  can take or more energy than it needs. What it lacks is exactly its need less what it was given.
- No bus waits at its post while a cable there is free. A bus on a cable gets all the power that it
  can take, unless the post is at its rating or the site is at its limit.
- A bus keeps its cable until it leaves, or with a crew until ten minutes after it's full, and no
  longer.
- So a bus that's matched to a post never leaves short while that post and the site had a cable and
  power to spare that it could have used. Another post might still have done better.

**Proved, of the answers**

- Each bus's bay, cable route and shortfall are the night's own, and its stretches of charging add up
  to what it got. The post that the table and the timeline name for it is only tested.
- The totals add up the buses' figures, and the site's draw adds up the posts'.
- The headline is "Every bus is ready" just when there are buses and none lacks anything.
- What the supply is said to cost a bus is how much more it lacks than it would at the same post with
  no limits.
- A suggested post is said to make up more than nothing, and no more than its buses are said to get
  from it. That it really makes up that much, or that a post is ever suggested, is only tested.

**Proved, of changes**

- In a yard, nothing is outside the fence, no parked bus touches another or a lane, and no post
  stands under a bus, in a lane or on another post. A file is checked for this as it's read, and
  one that breaks it is refused.
- Adding, changing or removing one piece or bus leaves all the others there, and resizing the yard
  leaves every piece. That a new piece gets an unused name, and so replaces none, is only tested.
- Removing a piece sets the choices of it back to "Any", and changes nothing else in any bus.
- When a list is opened, each bus keeps the choices of the bus that had its name, and a bus with a new
  name has none.
- Saving a bus overwrites only the bus that the planner last saw. It's refused as changed just when
  that bus has since been changed, renamed or removed.
- Changing or removing a period leaves the others there. A change is refused just when the period that
  the planner saw has gone.

These proofs are of the rules behind the page. Its buttons, forms, warnings and drawings are only
tested, and so is keeping track of what the planner last saw. The proofs don't say that any bus is
matched at all, or that the page never stops with an error.

**Checked on every night, by a check that's proved**

- A bus is matched to a cable only if that runs from the post to the plug in its socket, is long
  enough, stays in the yard, and touches no lane and no ground that a parked bus could cover. The
  plug is proved to be 0.2 m from the socket, inside the bay.
- A bus is never put in a bay that's too short, and no two buses have the same one.
- A bus with a chosen bay or post is given no other, in the advice too. That it gets its chosen post
  at all is only tested.
- A chosen bay that's long enough for its bus goes to that bus, or to another that chose it too.

The searches that propose routes and bays aren't proved. If one proposes a plan that breaks these
rules, the page says so, and shows no buses, cables or verdict, or for the advice, no new post.
site/test/refusing.sh tests that, by planting bugs in a copy of the page. That the check lets a good
plan through is only tested.

That every chosen bay and post is in the yard is checked whenever a depot is made, changed or read.

**Only tested**

- That a route is found whenever there is one, and is the shortest, against a plain search.
- That as many buses are parked as the bays can hold, with up to 34 buses and nothing chosen.
- That as many buses as can be get their chosen posts, and that as many as can be are then parked. The
  method is exact at any size. It agrees with a plain search with up to 13 buses, and in 426 depots of
  up to 60, a separate search finds no way to do better.
- That with nothing chosen, the bays, posts, shortfalls, times, least supply and advice are what they
  were before there were choices, in the samples and in 60 random depots.
- That the matching leaves the least missing with no limits, in a depot of up to 6 buses and 4 posts,
  of the matchings that do as well by the choices and park as many.
  When a bus is short there, every way of sharing the buses among the posts is tried. A plain search of
  every matching agrees.
- That the quick way in which the matching works out a post's shortfalls agrees with the proved one.
- How near the matching comes in a larger depot. Up to 8 buses, ways are still tried for a limited
  number of steps, and beyond that there's only a heuristic. Of 100 random rows with three posts, it
  missed the best in none with 8 buses and in 6 with 10. In other such rows of 10, the worst miss was
  94 kWh. It finds a known solution in depots of 48.
- That the page gives its warning whenever the limits cost a bus energy. Otherwise it gives it whenever
  a bus is short, unless every way was tried, or each short bus would lack as much with the best of its
  posts to itself.
- Which waiting bus gets a cable first, and how a post at its rating or the site at its limit divides
  its power, against a model that goes a minute and a kilowatt at a time.
- That the limits move no bus, and the least supply, against that model. The search among limits is
  proved, but not its test of whether a limit is enough.
- The advice. Its shading is an estimate, and its spot is the best of six finalists. So it can miss a
  better spot, or find none where one would help a little. The figures that it quotes come from a
  whole night with that post. Placing it may make up more than was said, if the matching then happens
  to do better.
- The advice in a large depot with many buses short. Only a sample of the spots is estimated there, and
  the rest are shaded like the most similar of those, so it can overlook a small patch of good ground.
  Its work is bounded in ten such depots. In 350 large ones, compared once, it made up at least 95% of
  what it did with every spot estimated.
- The advice with choices. In 32 random depots, half of them under limits, it and its shading come as
  close to the posts on a 2 m grid as is said below.
- The advice under limits. It has up to eight finalists, which include those that it would have with
  no limits. Its figures agree with the minute-by-minute model. In 36 random depots, it makes up at
  least three quarters of what the best post on a 2 m grid does, and its shading is right at four in five
  of that grid's spots or more. The marked spot is always shaded. It can miss in these ways:
  - Of the spots that reach the same sockets, it tries just one. The matching prefers short cables, so
    at the others a post may get other buses or none, and help more or not at all.
  - In a large depot, neighboring spots share one estimate, so it can overlook a small patch of good
    ground.
  - Its estimates use a quick matching. In a crowded depot that can be far from the real one, and the
    shading is then only a rough guide.
- Each bus's power at each minute, when it's full, and the reason that it's short. A wait for a cable
  is the reason only if it was long enough to account for all that the bus lacks.
- That Delete, Backspace, D and R never change the yard while the focus is outside its panel.
- That a bus's form never overwrites another tab's change without a warning first. A browser has no
  lock on its storage, so this can't hold for two saves within a few milliseconds. Nor does it lose a
  saved choice that the planner didn't change, after any two of six changes in another tab.
- That a click or a pinch never moves a piece, and that a drag moves it just as far as the pointer
  goes. The fingers are Chromium's simulated ones, and no real phone was tried.
- That the depot is saved where the browser keeps it through a crash. A real crash was tried by hand.
- That the page works all this out from the depot that's on the screen, where each socket is on a
  bus, CSV files, and all that's drawn.

## What the page takes for granted

The brief leaves these open.

- Bays face north, east, south or west, and take buses up to 12 m or 18 m long. A short bus in a long
  bay stops at the end that its socket is at.
- A cable goes round empty bays too, since a bus may pull in later. Its length is measured on the
  ground, bending 0.2 m clear of each corner, and counts 0.2 m for the plug. Cables may cross.
- A cable passes to a waiting bus when its own leaves, or with a night crew, ten minutes after its own
  is full. The waiting bus that leaves first gets it.
- Once the choices are met, the matching parks as many buses as it can. Then it looks for the least
  missing energy, and then the fewest buses short. Each figure in kWh is rounded up by itself.
- A depot has up to 60 buses, 60 bays, 26 posts and 20 lanes, in a yard up to 150 m square. At that
  size, with 20 m cables and too little power, a change took 0.3 s here with 25 posts, and about 1 s with
  only 3. Limits add little to a change, and the least supply came about 0.3 s after it.
- The advice is worked out in the background, and with too few posts it usually took 4 to 6 s here, in
  Chromium. **The longest wait, in some 30 large depots, was 15 s.** That was under limits, with 60 buses
  queuing at three posts. With no limits it was 10 s.

## The code

site/src/rules has plain functions and their claims, site/src/state has the page's vars, and
site/src/views draws them. The page's tests are in site/src, and its one script is in
site/test.

It uses Stet's data table, zoomable frame, undo, dialogs, menus, tabs, toasts, tooltips, shortcuts
and file button. It leaves out the table's grid, since a bus's two times have to be checked together
and its socket is easier to pick from a picture, and panes, since the plan zooms instead. Bay and
Post are plain selects like the form's Body, since their lists are short enough not to need a combobox.
The timeline is a chart, for which there's no part. When a pinch starts on a piece, the page sends the
frame a press for that finger, which is its only use of the browser's `Navigation` port.
