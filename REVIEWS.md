# Reviews

## 2027-01-09: after "Let me choose a bus's bay and post"

### What was tried

- **The built page, in Chromium:** the ticket's cases 2, 4 and 5, clashing choices, keys in a bus's
  form, files that choose a missing bay or post, odd names out to CSV and back, replacing a depot and
  undoing that, a reload, two tabs, and the table at 1,280 wide. Only bug 3 came of these.
- **The rules, against separate models:** 2,400 random depots of up to 60 buses with choices, half of
  them under limits. Every shortfall and peak agreed with a minute-by-minute model, as did the least
  supply in the third that were checked. No cable touched a bus or a lane, and no bus got a bay or
  post other than its chosen one.
- **The matching, against an exact one:** it met too few chosen posts or parked too few buses in 4 of
  those depots, and in 1 of 24,000 smaller ones. Bugs 1 and 2 are cut down from these. With nothing
  chosen, it parked as many as could be in all of 10,000.
- **The advice, against posts placed on a grid,** in 7,500 depots with choices.

### Bugs, worst first

Each was seen in the page. In bugs 1 and 2, the yard is 40 m by 28 m with no lanes, crew or limits,
and power is shared evenly. Bays are 4 m from the top, and posts give 150 kW. Every bus arrives at
22:00 and takes up to 100 kW. Unless it says otherwise, a bay is 12 m and faces north, and a bus is
rigid, needs 200 kWh and has its Bay at "Any". Add the pieces in the order given.

**1. A bus loses its chosen post, and has no bay, while buses at "Any" are parked.**

Bays 1 to 8 are 10, 30, 22, 2, 14, 26, 6 and 18 m from the left, and Bay 1 faces south. Post A is 4 m
from the left and 24.5 m from the top, with one 12 m cable. Post B is 13 m from the left and 2 m from
the top, with one 8 m cable.

| Bus | Socket | Leaves | Post |
|-|-|-|-|
| 1 | Front left | 08:00 | B |
| 2 | Front left | 07:00 | B |
| 3 | Front right | 06:00 | A |
| 4 | Rear left | 06:00 | Any |
| 5, 8, 9 | Nose | 06:00 | Any |
| 6 | Nose | 07:00 | Any |
| 7 | Nose | 06:00 | B |

- Right: buses 1, 2 and 7 are all at Post B, and another bus goes without a bay. The ticket says that
  choices come first "even if that leaves another bus short or without a bay", and README.md that as
  many buses as can be are matched to their chosen posts. The page finds such a plan once Bay 8 is
  chosen for bus 2, with the same 1,100 kWh missing.
- Seen: bus 2 has no bay and gets nothing, and the verdict says "No free bay takes it." All five buses
  at "Any" are parked. The page does warn that another matching may do better, but not that it has
  passed over a choice that could be met.

**2. With chosen posts, a bus has no bay though all could be parked.**

Bays 1 to 9 are 2, 6, 10 and so on to 34 m from the left, and Bays 2 and 6 are long. Post A is 1 m from
the left and 3 m from the top, with two 20 m cables. Post B is 21 m from the left and 2 m from the top,
with one 8 m cable.

| Bus | Socket | Leaves | Post | |
|-|-|-|-|-|
| 1, 3, 7, 9 | Nose | 06:00 | A | |
| 2 | Nose | 06:00 | Any | |
| 4 | Tail | 05:00 | B | |
| 5 | Nose | 08:00 | Any | articulated, and needs 400 kWh |
| 6 | Nose | 05:00 | B | |
| 8 | Nose | 06:00 | Any | articulated |

- Right: all nine are parked. README.md says that once the choices are met, the matching parks as many
  buses as it can. The page parks all nine once Bay 2 is chosen for bus 8, with every bus at the same
  post as before.
- Seen: bus 8 has no bay ("No free bay takes it."), while Bay 9 is empty and rigid bus 9 is in long
  Bay 2. The page gives the same warning as in bug 1.

**3. A bus's form erases a saved choice, with no warning, after an Undo in another tab.**

In Village, choose Bay 1 for bus 3, and save. Open its form again, and change its need to 170. In a
second tab, remove Bay 1 and press Undo, which brings back the bay and the choice. In the first, Save.

- Right: bus 3 keeps Bay 1, or Save warns first. Nobody set it to "Any", the ticket says that a choice
  stays when its bus is edited, and README.md that a form never overwrites another tab's change without
  a warning.
- Seen: the form's Bay has gone to "Any" and stayed there. Save closes it with no warning, the choice
  is gone in both tabs, and bus 3 is in Bay 5. Starting from the empty yard in the second tab, and
  undoing that, loses both Bay and Post in the same way.

**4. With no limits, the advice can take nearly two minutes.**

The yard is 124 m by 34 m, with a night crew. It has two rows of 30 bays, every 4 m from 2 m from the
left. One is 2 m from the top and faces south, and the other is 19 m from the top and faces north.
Eight posts of 150 kW, each with two 14 m cables, are 17 m from the top, every 15 m from 9.5 m from the
left. The buses are City works' 48, and copies of 501 to 512 called 549 to 560. Nothing is chosen.

- Right: README.md gives about 15 s for a depot of this size. The ticket accepts only the speed under
  limits.
- Seen: "Trying every free spot…" for 109 s. A shorter way to see it is City works with Posts B, D, F,
  H, J and L removed, 14 m cables on the rest and a night crew, which took 38 s and 54 s in two runs.

### For the owner to decide

README.md owns up to each of these, but they could hurt a user.

- **Should the form warn of a choice that can't be met?** In Village, it takes Bay 1 for both bus 1 and
  bus 2. Bus 1 then gets no bay and no charge, with a bay empty. The verdict says why afterward.
- **Should the table show a choice that isn't met?** That bus reads just "No bay", and one whose chosen
  post can't reach it shows no post and no pin. The choice is seen only in the verdict and the form.
- **Should opening a list say which choices it drops?** A name that a spreadsheet has changed, such as
  "3" to "03", counts as a new bus. The page asks only "Replace the buses?" Extra `bay` and `post`
  columns are ignored with no word.
- **Should the advice say that its spot may not be the best?** In 2 of 1,500 depots with no limits, it
  fell well short of a post placed by hand: 500 kWh against 650 with six buses, and 320 against 470
  with seven and nothing chosen.

## 2027-01-09: a second look, away from the choices

The code is the same, so bugs 1 to 4 stand, and the numbers go on from there.

### What was tried

All but the last two were in the built page, in Chromium.

- **Editing the yard:** clicks, drags, zooming, touch, double clicks, quick keys, and a typed figure
  followed by a click elsewhere, in windows from a phone's to 1,920 wide. Bug 5 came of these.
- **Keeping the depot:** a killed browser, full storage, a frozen tab, coming back with Back after another
  tab's change, and two tabs on a slow depot. Only full storage lost a change, and the page said so.
- **Input:** 40 odd CSV lists, 13 damaged or edited depot files, and figures typed in four languages.
  None was misread. A depot's file with a misspelled `site_kw` opens with no limit, and no word of it.
- **Size:** a 150 m yard with 60 buses and bays, 25 posts and 20 lanes opened in under a second, and its
  advice took 4 s. Slow advice for one depot didn't hold up the next.
- **Cables, against a separate search,** in 1,500 yards, half with pieces off the grid. They agreed on
  all but 92 of 29,426 sockets in reach, which the page rounds out of reach in a cable's last 0.4 m.
- **The answers:** the reasons in 12,000 small depots, limits above the least supply in 6,500, and the
  advice for posts of 22 to 400 kW in 5,200. A post placed at random beat the advice by over 10 kWh in
  20 of those, and by 125 kWh at most, which adds to the last question above.

### Bugs

**5. In a short window, a click on a piece can move it across the yard, with no message.**

In a window whose page is 1,280 by 600, start from Riverside and click Post A. Scroll down to its
figures, type 160 as its Power and press Enter. Scroll back to the top, and click Post B, letting the
mouse slip sideways by one pixel while its button is down.

- Right: Post B is selected, and stays 1.5 m from the top, with 15 of 18 ready and 455 kWh missing. The
  same click moves nothing if no figure was typed first, or in a taller window.
- Seen: the page scrolls down as the button is pressed. Post B lands 30.5 m from the top, across the
  lane, and that's saved. The verdict goes to 13 of 18 and 740 kWh. Undo brings it back.
- At 1,366 by 657, as on a small laptop, Post B moves just 1.5 m, which is easy to miss. At 1,366 by 625
  it moves 4 m, and the verdict gets better, to 16 of 18.

### For the owner to decide

- **Should the page warn that more than the least supply can leave a bus short?** In Village, share power
  "First to leave first", give bus 3 a need of 190 kWh, and have bus 5 leave at 02:00. The least supply is
  81 kW, and every bus is ready from there to 90 kW. But from 91 to 116 kW bus 5 is short, by 114 kWh at
  91 and 47 kWh at 100. So a planner who rounds up and orders 100 kW gets a short bus. That fits
  README.md's definition, but neither it nor the page says that it can happen. It did in 114 of 5,864
  ready depots that were Village with two figures changed, and in none of the samples.
- **Should a pinch zoom the plan wherever it starts?** It does from bare ground. On a phone 390 wide, in
  Riverside, a pinch whose first finger lands on Post A doesn't zoom. It drags the post 7 m and saves
  that, with no message. Bays and lanes, which cover much of the plan, take a pinch in the same way.
- **Should a bus's reason say when it's only the lack of a crew?** In Village with the crew off, bus 2
  gets nothing, because "The posts that reach it have no cable or power to spare." Yet Post A has a free
  cable from its arrival at 19:15 until 21:30, and gives no power from 20:18 until then. The advice offers
  another post, which leaves a bus short, though the crew alone would fill all five.

## 2027-01-09: after "Pieces move unasked, choices get lost and the advice is slow"

Bugs 1 to 5 are fixed, and so is the pinch. The owner settled the other questions above: the page stays
as it is, and README.md gives the limits.
