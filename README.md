# Bus Depot Charger Layout

This is a web page for planning an electric bus depot. You lay out bays, charger posts and lanes, and
list the buses. The page bends cables round the parked buses, matches buses to bays, and runs the
night's charging within the site's grid supply. It shows who would leave short and why, where another
post would help most, and the least supply that would do.

It has no server, and keeps the depot in your browser. It's written in Stet, whose pages are
experimental, and has been tried only in Chromium.

## Getting started

Run this in the project's folder, and open http://127.0.0.1:8080.

    stet run --watch

This example takes a depot from three short buses to none.

1. Press **Start from**, and pick **Riverside, 18 buses**. The verdict says "3 buses leave short", with
   455 kWh missing. No cable reaches bus 431 or 432, and Post E can't give 903 enough power.
2. Wait a moment for the advice, under **Another post**. It says "At the marked spot it would make up
   410 kWh, and 1 bus would still leave short." Press **Place Post F there**.
3. The advice now says "At the marked spot it would make up 45 kWh, and every bus would be ready."
   Press **Place Post G there**.
4. The verdict says "Every bus is ready". The peak draw is 920 kW, but the least supply is only 721 kW.
   Press **Use it** to make that the Site limit, and every bus is still ready.

To plan your own depot, start from **An empty yard**, add bays, posts and lanes with the buttons above
the plan, and add your buses under it. Read [the limits](#limits) before you order anything.

## Using the page

### The yard

- Drag a bay, a post or a lane, and the cables and the verdict follow. Select one to change its figures,
  turn it or duplicate it. A selected post shows the ground and the sockets that it reaches.
- A piece moves only as far as the pointer does on the screen, so scrolling or zooming doesn't carry it
  along. A press that slips by up to 4 pixels, or 8 for a finger or a pen, is a click and only selects.
- Pinch anywhere on the plan to zoom it. A second finger, even one that misses the plan, puts back a
  piece that the first had begun to drag.
- The **?** button lists the keys. Tab selects a piece, and Enter goes to its figures. Delete, Backspace,
  D and R act on the selected piece only while the focus is in the yard's panel, which is the plan, the
  buttons above it and the strip below it. A piece gets the focus when it's clicked, added, placed from
  the advice or found from the timeline.

### The buses and their night

- Press **Add a bus**, or open a CSV list. Download the list first to see its columns. A new bus starts
  out like the last one, but with its Bay and Post at "Any".
- Press **Play the night**, or read the night from the timeline. Its first row has the site's draw
  under its limit, and while the night plays, both are shown under the time.
- The table and the timeline put a pin on a bay or post that you chose. In a window 1,280 pixels wide
  or more, the table cuts off nothing but a long name.
- When a bus is short, the violet ground shows where another post would help, and one click places it
  at the best spot that was found.

### Saving, files and other tabs

- The depot is kept in the browser, even if that crashes, and can be downloaded. Every change can be
  undone until the page is closed, or the depot is changed in another tab.
- A refused entry or file changes nothing, and the page says why, or what would do. A file has to be
  UTF-8 text of up to 1,000,000 bytes. One that chooses a bay or post that isn't in its yard is refused.
- Your choices of bays and posts, and the site's limits, are part of the depot. The samples have none,
  and nor does a saved depot that doesn't mention them. A CSV list holds neither, so opening one keeps
  the limits, and the choices of the buses whose names are still in it.
- If another tab has changed, renamed or removed a bus or a period since its form was opened, Save warns
  and changes nothing. One that was changed and changed back brings no warning.
  - For a bus, the next Save keeps what's in the form, unless the bus has changed yet again. A bus is
    known by its name, so one that was renamed stays, and the form's is added beside it.
  - For a period, the next Save adds the form's beside the others, if there's room.

## The rules

### Bays and cables

- A depot has up to 60 buses, 60 bays, 26 posts and 20 lanes, in a yard up to 150 m square.
- Bays face north, east, south or west, and take buses up to 12 m or 18 m long. A short bus in a long
  bay stops at the end that its socket is at.
- A cable never passes under a bus or across a lane. It goes round empty bays too, since a bus may pull
  in later. It may cross another cable, and may run through another post.
- A cable's length is measured on the ground, bending 0.2 m clear of each corner, and counts 0.2 m for
  the plug.

### Matching buses to bays and posts

A bus's form lets you choose its **Bay** and its **Post**, and those choices come first. A chosen bay is
kept for its bus. Then as many buses as can be are matched to their chosen posts, even if that leaves
another short or without a bay. Then as many buses as can be are parked. Last, the matching looks for
the least missing energy, and then for the fewest buses short.

- A choice that can't be met is kept, the bus gets nothing in its place, and the verdict says why.
  - If its bay is too short, the bus has no bay, and others may use that one.
  - If several buses that fit a bay choose it, one parks there and the others have no bay. That's one
    whose chosen post reaches it there, if there's any, and then whichever leaves the least missing.
  - If its post reaches it in no bay that it can have, it has no cable, and parks as any bus does.
- A choice stays when its bay or post is moved or changed, and when its bus is edited or renamed.
- Removing the bay or post sets the choice back to "Any", in the same step of Undo, and in any form
  that's open. If Undo in another tab brings a saved choice back, the form has it again, unless it was
  changed there.

### Charging

- The night runs from noon to noon. A stay or a period that goes past noon is refused, and one from
  12:00 to 12:00 lasts the whole night.
- A cable passes to a waiting bus when its own leaves, or with a night crew, ten minutes after its own
  is full. The waiting bus that leaves first gets it. A choice gives no head start for a cable or power.
- The **Site limit** is a whole number from 1 to 26,000 kW, or blank for none. Up to three periods of
  **restricted hours** each have a limit from 0 to 26,000 kW, from their first minute until just before
  their end. In each minute, the lowest limit that applies is in force.
- If the posts together would draw more than that, it's divided among all the buses as **Share power**
  says, and none gets more than its post would have given. Odd kilowatts go to those that leave first,
  and ties go by name. A bus keeps its cable while it gets no power.

### The answers

- Each figure in kWh is rounded up by itself.
- A wait for a cable is a bus's reason only if it was long enough to account for all that the bus lacks.
- A bus that lacks more than it would with no limits says how much more. If it would be short anyway,
  the reason that it would have then comes first, though a wait for a cable is given as it is under the
  limits. A bus that they keep from ever getting a cable is still listed with its post.
- The **least supply** is a Site limit at which no bus lacks more than with that field blank, while at
  1 kW less some bus does. The restricted hours apply either way. If several limits fit, it's always
  the same one, which may not be the lowest.
- Whenever a bus is short, the advice looks for a post that makes up energy under the limits, even if
  every bus would be ready without them. Its figures and its shading are under the limits too. It keeps
  to your choices, so its new post never charges a bus that has a chosen one.
- The advice's figures come from a whole night with that post, and the marked spot is always shaded.
  Placing the post may make up more than was said, if the matching then happens to do better.

## Limits

- **"Ready" has no margin.** It's said of a bus that's full in its very last minute. Charging has no
  losses and doesn't slow near full, and a bay's way in isn't checked.
- **A bay takes one bus a night,** even if two stays don't overlap.
- **Above 6 buses or 4 posts, the matching may miss the least missing energy,** and not only by a little.
  A bus may then be called short where a better matching would fill it, even with a post standing idle.
  The page warns of that whenever a bus is short, unless every way was tried, or each short bus would
  lack as much with the best of its posts to itself.
- **The matching ignores the site's limits,** so changing them moves no bus to another bay or post, and
  a new post only helps where the matching happens to give it a bus. Another matching may do better
  under them, and the page warns of that whenever they cost a bus energy.
- **The least supply is for this matching and this way of sharing.** Cleverer scheduling could need
  less. It's what leaves no bus worse off, so a bus that's short anyway stays short.
- **A Site limit above the least supply can still leave a bus short,** so try the figure that will be
  ordered.
- **Neither a bus's reason nor the advice suggests a night crew,** even where one would fill every bus.
- **The advice can miss a better spot, or find none where one would help a little.** Its shading is an
  estimate, and its spot is the best of six finalists. Under limits it has up to eight, which include
  those that it would have with no limits.
  - Of the spots that reach the same sockets, it tries just one. The matching prefers short cables, so
    at the others a post may get other buses or none, and help more or not at all.
  - In a large depot it can overlook a small patch of good ground. With many buses short, only a sample
    of the spots is estimated, and the rest are shaded like the most similar of those. Under limits,
    neighboring spots share one estimate.
  - Under limits, its estimates use a quick matching. In a crowded depot that can be far from the real
    one, and the shading is then only a rough guide.
- **The largest depots are slow.** With 20 m cables and too little power, a change takes from about
  0.3 s with 25 posts to 1 s with only 3. Limits add little to that, and the least supply comes about
  0.3 s later. The advice is worked out in the background. With too few posts it usually takes 4 to 6 s,
  but it can take 10 s, or 15 s under limits.
- **A field that the page doesn't know, in a depot's file, is ignored.** So a misspelled `site_kw` opens
  with no limit, and no word of it.
- **Two tabs that save within a few milliseconds can overwrite each other** with no warning, since a
  browser has no lock on its storage.

## What's proved, checked and tested

### Proved

The proofs are of the rules behind the page, and hold for every depot. They don't say that any bus is
matched at all, or that the page never stops with an error.

These hold for every night that the page shows. They're the claims on `Night`, in
site/src/rules/night.stet.

- A post never gives more than its rated power, and in no minute do the posts together draw more than
  the lowest limit that applies.
- A cable is in one bus at a time, a bus has one cable at most, and a post uses no more cables than
  it has.
- A bus gets power only through a cable, only while it's in the depot, and never more power than it
  can take or more energy than it needs. What it lacks is exactly its need less what it was given.
- No bus waits at its post while a cable there is free. A bus on a cable gets all the power that it
  can take, unless the post is at its rating or the site is at its limit.
- A bus keeps its cable until it leaves, or with a crew until ten minutes after it's full, and no
  longer.
- So a bus that's matched to a post never leaves short while that post and the site had a cable and
  power to spare that it could have used. Another post might still have done better.

These hold for the answers.

- Each bus's bay, cable route and shortfall are the night's own, and its stretches of charging add up
  to what it got. The post that the table and the timeline name for it is only tested.
- The totals add up the buses' figures, and the site's draw adds up the posts'.
- The headline is "Every bus is ready" just when there are buses and none lacks anything.
- What the supply is said to cost a bus is how much more it lacks than it would at the same post with
  no limits.
- A suggested post is said to make up more than nothing, and no more than its buses are said to get
  from it. That it really makes up that much, or that a post is ever suggested, is only tested.

These hold for each change to the depot.

- In a yard, nothing is outside the fence, no parked bus touches another or a lane, and no post stands
  under a bus, in a lane or on another post. A file is checked for this as it's read, and one that
  breaks it is refused.
- Adding, changing or removing one piece or bus leaves all the others there, and resizing the yard
  leaves every piece. That a new piece gets an unused name, and so replaces none, is only tested.
- Removing a piece sets the choices of it back to "Any", and changes nothing else in any bus.
- When a list is opened, each bus keeps the choices of the bus that had its name, and a bus with a new
  name has none.
- Saving a bus overwrites only the bus that the planner last saw. It's refused as changed just when
  that bus has since been changed, renamed or removed.
- Changing or removing a period leaves the others there. A change is refused just when the period that
  the planner saw has gone.

### Checked on each night

The searches that propose routes and bays aren't proved. So each night that the page shows, or the advice
quotes, goes through a check that's proved to let nothing by that breaks these rules.

- A bus is matched to a cable only if that runs from the post to the plug in its socket, is long enough,
  stays in the yard, and touches no lane and no ground that a parked bus could cover. The plug is proved
  to be 0.2 m from the socket, inside the bay.
- A bus is never put in a bay that's too short, and no two buses have the same one.
- A bus with a chosen bay or post is given no other.
- A chosen bay that's long enough for its bus goes to that bus, or to another that chose it too.

If a plan fails the check, the page says so, and shows no buses, cables or verdict, or for the advice,
no new post. site/test/refusing.sh tests that, by planting bugs in a copy of the page. That the check
lets a good plan through is only tested.

That every chosen bay and post is in the yard is checked whenever a depot is made, changed or read.

### Only tested

- **Routes.** A plain search agrees on whether there's a route, and on the shortest.
- **Choices and parking.** The method that meets the most chosen posts, and then parks the most buses,
  is exact at any size. It agrees with a plain search with up to 13 buses, and a separate search finds
  no way to do better in 426 depots of up to 60. With nothing chosen, as many buses are parked as the
  bays can hold, in fleets of up to 34.
- **The least missing energy, with no limits.** With up to 6 buses and 4 posts, every way of sharing the
  buses among the posts is tried if one is short, and a plain search of every matching agrees. With up
  to 8 buses, ways are tried for a limited number of steps, and beyond that there's only a heuristic. Of
  100 random rows with three posts, it misses the best in none with 8 buses and in at most 6 with 10. It
  finds a known solution in depots of 48. Its quick way of working out a post's shortfalls agrees with
  the proved one.
- **Charging.** A model that goes a minute and a kilowatt at a time agrees on which waiting bus gets a
  cable, and on how a post or the site divides its power. The tests also cover each bus's power at each
  minute, when it's full and why it's short, and that the limits move no bus.
- **The least supply.** That model agrees with it. The search among limits is proved, but not its test
  of whether a limit is enough.
- **The advice.** Under limits, its figures agree with that model. In 36 random depots under limits, and
  32 with choices, it makes up at least three quarters of what the best post on a 2 m grid does, and its
  shading is right at four in five of that grid's spots or more. Its work is bounded in ten large depots.
- **Recorded answers.** With nothing chosen, a test catches any change to the bays, posts, shortfalls,
  times, least supply or advice, in the samples and in 60 random depots.
- **The page itself.** Its buttons, keys, forms, warnings and drawings are only tested. So are CSV files,
  where each socket is on a bus, and that the page works everything out from the depot on the screen.
  - A bus's form keeps track of what the planner last saw, and warns before it overwrites another tab's
    change. It loses no saved choice unwarned, after any two of six changes in another tab.
  - A click or a pinch never moves a piece, and a drag moves it just as far as the pointer goes. The
    fingers are Chromium's simulated ones, and no real phone was tried.
  - The depot is saved where the browser keeps it through a crash, though no test crashes a browser.

## Working on the code

A change has to pass both of these.

    stet prove --thorough
    stet test --thorough --scripts

| Folder | What it has |
|-|-|
| site/src/rules | Plain functions, with their claims and their tests. The advice's steps are in advice/. |
| site/src/state | The page's vars, and what changes them. |
| site/src/views | What draws them. |
| site/src | The page itself, in app.stet, and its tests, with a file for each subject. |
| site/src/testing | What the tests share, including the plain models. |
| site/test | The one script. |

Keep each spec function and plain model apart from the code that it checks, however alike they look, or
one slip would change both. That goes for `shortfalls` and `charge` too.

The page uses Stet's data table, zoomable frame, undo, dialogs, menus, tabs, toasts, tooltips, shortcuts
and file button. It leaves out the table's grid, since a bus's two times have to be checked together
and its socket is easier to pick from a picture, and panes, since the plan zooms instead. Bay and Post
are plain selects like the form's Body, since their lists are short enough not to need a combobox. The
timeline is a chart, for which there's no part. When a pinch starts on a piece, the page sends the frame
a press for that finger, which is its only use of the browser's `Navigation` port.
