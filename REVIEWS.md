# Reviews

## 2027-01-09, of 758715f

One bug, in the hold-up map. I found no wrong boarding time, no panic and no broken proved rule.

### Bug: the hold-up map blames one side of each row, in a zigzag

- **Input.** On a first visit, open "Outside in" and turn on *Line up by row*. Leave the passenger
  settings as they come, and point at the two window seats of a row.
- **The right answer.** They hold up about as many people as each other. The painting, the cabin and
  the bins are the same on both sides, and neither README.md nor "How it works" gives a side any
  other passengers. With 0% in families the two do come out level, at 9.7 people each on average
  over 500 flights.
- **What it did.** 22A holds up 23.4 people and 22F 11.9, but 25A holds up 11.5 and 25F 20.3. In
  every one of rows 1 to 29, the worse window is A if the row is even and F if it's odd. All three
  *Worst seats* (22A, 25F and 24A) follow that pattern. It isn't chance: with 500 flights it still
  holds in all 29 rows, at 14.7 people against 10.2 on average. With the switch off it's faint at 30%
  in families (6.1 against 5.7), and plain at 100% (8.5 against 6.6).
- **Why it matters.** No written rule forbids it, but the map is what an analyst repaints by. It says,
  with no warning, that one seat costs twice what its mirror image does.
- **For whoever fixes it.** The ticket's case 1 pins times that have families in them.

### For the owner to decide

README.md names the first five of these, and they may well be as wanted.

1. **With the switch on, a family across two rows breaks the ticket's "same row keeps its order".**
   On flight 1 of "One group", 9A and 9B are ahead of 9F with the switch off, and behind it with it
   on. At the usual settings, 93 to 100 lines in 100 differ from the ticket's strict order, in the
   five patterns that I tried. It matters little to the times: splitting such families would move a
   typical time by at most 15 seconds, and a slow one by at most 24.
2. **A link carries no passenger settings, and the page doesn't say so.** "Alternate rows" with the
   switch on shows 10:04 to a sender who has 0% in families, and 13:08 to a new visitor.
3. **The map can't show a plan that's slow at the gate.** With a bag limit of 0 and 20 seconds of
   tagging, "Outside in" goes from 16:12 to 49:20, while its minutes lost fall from 172.5 to 1.8.
4. **A deleted plan is gone for good after a reload,** or once another tab changes a plan. Deleting
   asks nothing first. If another tab opens a link, "Undo brings it back" still shows beside a
   disabled Undo.
5. **A killed browser loses recent work, with no message.** A plan that was made and painted two
   seconds before the kill was gone at the next start.
6. **A link that's cut before `groups=` gets no message.** `?name=Alternate%20rows&order=row` just
   shows the plan that was last open. A link that's cut later is reported as damaged.
7. **Wins can't always be counted again from the download.** They go by half seconds, and the
   download rounds up to whole ones. Against a copy of itself with 16A in group 2, "Outside in" wins
   43 of 100 in the table, and 41 in the download.

### What I tried

All of it was on the built page, in Chromium alone.

- **Times.** The typical and slow times in the ticket's cases 1, 2 and 6. A separate model of the
  line and the boarding, given the page's passengers, gave the same two times for five patterns, with
  the switch on and off.
- **The proved rules.** All 3,520 half seconds of a race on a full flight of families with a bag
  each, where one plan had the switch, a limit and a mark. No two people shared a place, everyone
  ended in their own seat, and the bags added up.
- **The largest input.** Eight plans on 500 full flights took 6 seconds. Dragging a slider or
  painting meanwhile built up no backlog.
- **Painting.** Drags at seven widths from 320 to 2,560 pixels, a drag by touch, and Undo or a right
  click in the middle of a drag.
- **Editing.** Odd bag limits, double clicks, a half-typed name or limit followed by another action,
  and deleting plans and bringing them back during a race.
- **Saving.** Two tabs, a frozen tab, Back and Forward, full storage, and saved plans damaged twice.
- **Links and the download.** Names with `&`, `%`, quotes, a formula, emoji or 40 letters, and links
  that were cut short or damaged.

## 2027-01-09, a second review, of 20ab67a

I looked where the review above didn't. There are two small bugs, both in what's drawn. I found no
wrong figure, no panic and no broken proved rule. The code hasn't changed, so the bug above is still
open.

### Bug: a replay shows people holding bags that they've already stowed

- **Input.** On a first visit, choose *Watch it board*, which shows flight 56 of "Back to front".
  Move the time to 22:40, and look at the person beside row 4, who sits in 4A.
- **The right answer.** They have no bag. They finished lifting it at 22:35, it's drawn in the bin,
  and they're waiting for room to be let in. README.md has a bag end in just one place.
- **What it did.** They're drawn with the bag until 22:45, so it's in two places, and they look like
  someone who has yet to stow. It happens six times on that flight, such as to 22C from 10:46 to
  10:52. No figure is affected.

### Bug: in high contrast, the list of plans hides the open plan's name

- **Input.** Open the page with forced colors on, as Windows' contrast themes have them. I used
  Chromium's emulation of that.
- **The right answer.** All four names can be read.
- **What it did.** The open plan's name is white on white in the light theme, and black on nearly
  black in the dark one. It can still be read in the heading.

### For the owner to decide

1. **Undo keeps only 200 steps, and nothing says so.** README.md has it last until a reload or
   another tab's change. Each seat that's painted by keyboard is a step, so one cabin takes 180. I
   deleted "Back to front", and painted about 210 seats of "One group" with Shift and the arrows.
   Undo ran out with 11 seats still painted, and the deleted plan was gone for good. The limit looks
   deliberate, so I don't count it as a bug, but either it or README.md should change.
2. **Ctrl+Z in the bag limit seems to undo it, and doesn't yet.** Enter 100, press Enter, and press
   Ctrl+Z. The field reads "No limit", while the figures, which aren't faded, still show 21.2 bags
   checked. They agree again once the field is left.
3. ***Worst seats* is partly chance, and the page doesn't say so.** For "Back to front" they're 21B,
   26B and 26D over 20 flights, 21A, 26B and 21B over 100, and 21A, 21F and 21B over 500.
4. **The waiting that the map leaves out differs by plan.** README.md puts waiting behind a slow
   walker at about a tenth of the time lost. Over 20 flights it's 6% for "Back to front", and 19% for
   "Alternate rows" with the switch on, a limit of 40 and group 2 marked.
5. **A bag is drawn in its bin as soon as the hunt or the lift begins,** while it's also in its
   owner's hand. I saw up to eight bags drawn twice at once.
6. **Damaged passenger settings go back to the usual ones with no message,** unlike damaged plans.
7. **Renaming a plan starts its replay again,** even one that was paused.
8. **A copy of a plan with a 40-letter name gets 42 letters,** and its field takes no typing until
   it's cut below 40. Putting "B" in place of the copy's "2" just brings the "2" back.

### What I tried

All of it was on the released site, served from a subfolder, in Chromium alone.

- **The hold-up map.** I worked out the blame again from every half second that's drawn in 60
  replays: 20 flights each of three plans, one of them on full flights of families with a bag each.
  All three figures of all 180 seats matched, as did the minutes lost to each cause. No two people
  shared a cell.
- **"How it works".** In those replays, every scan, tagging, step, hunt, lift, sitting and shuffle
  took a time that it allows. The three replay speeds are right by the clock.
- **Long sessions.** About 1,600 random actions at three widths, against a separate model of the
  plans, Undo and Redo. At 99 points, the table, the figures and any race agreed with the download,
  with the sliders often at their ends.
- **An upgrade.** A plan saved by the release before the switch kept its figures. An old tab that was
  left open couldn't erase the new one's switch, and said that it couldn't save.
- **Things missing.** With no worker script, the figures are the same. Blocked storage, opening the
  page from a file and a link when there are eight plans each get a message.
- **The keyboard and the screen.** Shortcuts in fields, under the dialog and on French and Russian
  keys, sorting the table, dark mode, a race at a phone's width, and boardings from 1:39 to 72:43.
