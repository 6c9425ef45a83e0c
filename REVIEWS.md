# Reviews

## 2027-01-09, of 758715f

One bug, in the hold-up map. I found no wrong boarding time, no panic and no broken proved rule.

### Bug: the hold-up map blames one side of each row, in a zigzag

- **Input.** On a first visit, open "Outside in" and turn on *Line up by row*. Leave the passenger
  settings as they come, and point at the two window seats of a row.
- **The right answer.** They hold up about as many people as each other. The painting, the cabin and
  the bins are the same on both sides, and neither README.md nor "How it works" gives a side any
  other passengers. With 0% in families the two do come out level, at 9.7 people each on average
  over 500 flights.
- **What it did.** 22A holds up 23.4 people and 22F 11.9, but 25A holds up 11.5 and 25F 20.3. In
  every one of rows 1 to 29, the worse window is A if the row is even and F if it's odd. All three
  *Worst seats* (22A, 25F and 24A) follow that pattern. It isn't chance: with 500 flights it still
  holds in all 29 rows, at 14.7 people against 10.2 on average. With the switch off it's faint at 30%
  in families (6.1 against 5.7), and plain at 100% (8.5 against 6.6).
- **Why it matters.** No written rule forbids it, but the map is what an analyst repaints by. It says,
  with no warning, that one seat costs twice what its mirror image does.
- **For whoever fixes it.** The ticket's case 1 pins times that have families in them.

### For the owner to decide

README.md names the first five of these, and they may well be as wanted.

1. **With the switch on, a family across two rows breaks the ticket's "same row keeps its order".**
   On flight 1 of "One group", 9A and 9B are ahead of 9F with the switch off, and behind it with it
   on. At the usual settings, 93 to 100 lines in 100 differ from the ticket's strict order, in the
   five patterns that I tried. It matters little to the times: splitting such families would move a
   typical time by at most 15 seconds, and a slow one by at most 24.
2. **A link carries no passenger settings, and the page doesn't say so.** "Alternate rows" with the
   switch on shows 10:04 to a sender who has 0% in families, and 13:08 to a new visitor.
3. **The map can't show a plan that's slow at the gate.** With a bag limit of 0 and 20 seconds of
   tagging, "Outside in" goes from 16:12 to 49:20, while its minutes lost fall from 172.5 to 1.8.
4. **A deleted plan is gone for good after a reload,** or once another tab changes a plan. Deleting
   asks nothing first. If another tab opens a link, "Undo brings it back" still shows beside a
   disabled Undo.
5. **A killed browser loses recent work, with no message.** A plan that was made and painted two
   seconds before the kill was gone at the next start.
6. **A link that's cut before `groups=` gets no message.** `?name=Alternate%20rows&order=row` just
   shows the plan that was last open. A link that's cut later is reported as damaged.
7. **Wins can't always be counted again from the download.** They go by half seconds, and the
   download rounds up to whole ones. Against a copy of itself with 16A in group 2, "Outside in" wins
   43 of 100 in the table, and 41 in the download.

### What I tried

All of it was on the built page, in Chromium alone.

- **Times.** The typical and slow times in the ticket's cases 1, 2 and 6. A separate model of the
  line and the boarding, given the page's passengers, gave the same two times for five patterns, with
  the switch on and off.
- **The proved rules.** All 3,520 half seconds of a race on a full flight of families with a bag
  each, where one plan had the switch, a limit and a mark. No two people shared a place, everyone
  ended in their own seat, and the bags added up.
- **The largest input.** Eight plans on 500 full flights took 6 seconds. Dragging a slider or
  painting meanwhile built up no backlog.
- **Painting.** Drags at seven widths from 320 to 2,560 pixels, a drag by touch, and Undo or a right
  click in the middle of a drag.
- **Editing.** Odd bag limits, double clicks, a half-typed name or limit followed by another action,
  and deleting plans and bringing them back during a race.
- **Saving.** Two tabs, a frozen tab, Back and Forward, full storage, and saved plans damaged twice.
- **Links and the download.** Names with `&`, `%`, quotes, a formula, emoji or 40 letters, and links
  that were cut short or damaged.
