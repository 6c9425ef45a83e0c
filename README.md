# Boarding Group Painter

This page helps an airline analyst choose the order in which passengers are called. You paint an
aircraft's seats with boarding groups, and the page boards made-up passengers, flight after flight.
It shows how long each plan takes, and whose seats hold up the most people. It runs in the browser
with no server, and keeps your plans there.

## Run it

The page is written in Stet, whose pages are experimental, and it has been tried only in Chromium.
You need Stet and Node 22.15 or later. Run this, and open http://127.0.0.1:8080.

    stet run --watch

## Compare two plans

A first visit has four plans. Leave the passenger settings as they come, and try this.

1. Open "Outside in", which calls the window seats first. Its typical boarding takes 16:12.
2. Click *Duplicate plan*, at the top right.
3. Below the painted cabin, type 110 as the *Bag limit* and press Enter. The copy's typical time
   falls to 15:04, and about 11 bags are checked on each flight.
4. Choose *Watch it board*, to see the copy race the original with the same passengers.

To make a plan of your own, start from one of the six patterns under *New plan*. Pick a group and
drag over seats, or use the arrows and Enter. The second cabin shows the hold-ups, and follows each
stroke. Point at a seat there, or use the arrows, for its exact figures. The table at the bottom
compares all your plans, and can download every flight's time and bags.

## What is proved, and what is only tested

Each subject below lists the rules that are proved. **Every other rule is only tested, as is all
that the page draws, saves or downloads.**

The proofs hold for every plan, and for any passengers who each have a seat of their own. They say
nothing about a step that stops with an error, such as on a number that's too large. Moving the
passengers on by a tick is proved never to do so.

The tests compare whole flights with slow, plain models of lining up by row, checking bags, boarding
and blame, and small boardings with answers that were worked out by hand. Page tests read the
figures and drawings back, and compare them with the simulation's results and with known figures.

## The rules

### The aircraft and its passengers

There's one aircraft, with one door, 30 rows of six seats and 20 bins that hold 120 bags in all. A
*cell* is room for one person in the aisle or on the jet bridge, and a *tick* is half a second. A
*party* is a family or one person. "How it works", on the page, lists the timings, which are
plausible guesses and weren't measured on real flights.

The settings give the shares of seats sold, bags and families. Nothing but the painting and chance
makes one side of the aisle hold up more people than the other. To that end, flights that have
families come in pairs, and one of each, picked by chance, is flipped from left to right.

These are proved:

- Compared plans use the same passengers, bags and walking speeds, since the settings and a flight's
  number alone decide who's on it. A plan only reorders those people and checks some of their bags.
  That all plans have the same settings is checked each time that results come in.
- No seat is sold twice.
- Everyone walks a row in 1 to 2 seconds, and is given 5 to 18 seconds for lifting a bag. That each
  task then takes its listed time is only tested.

### The line at the gate

A painting has up to six groups. Parties reach the gate in an order that owes nothing to their size,
seats, bags or pace. A plan may also *Line up by row*, which takes no time and runs each group from
row 30 to row 1.

These are proved:

- Groups board in order, and a family boards with the earliest group held by any member.
- No stranger comes between members of a family. Of those who share one side of a row, whoever sits
  nearest the window goes first.
- Unless a group lines up by row, its parties keep the order that they reached the gate in.
- By row, parties go by their rearmost row, then by their frontmost, and then in the order that they
  reached the gate. So within its group, a family that sits across two rows stands after everyone
  else in the rear row, and before everyone else in the front one. Its members in the rear row go
  first. That those in one row keep their order is only tested.
- Lining up by row changes nobody's group, seat or walking speed, nor the bag that they bring.

### Checking bags

A plan's *bag rule* has two parts, and either or both may be used. The *Bag limit* is how many bags
may board. It's a whole number from 0 to 120, or empty for no limit. Anything else is refused with a
message, and the old limit stays. Any group may also be marked to check its bags, and the mark shows
where the group is picked for painting.

Someone whose bag is checked takes longer at the scan, and then boards as someone with no bag. The
setting *Tagging a bag* gives that time, which is from 0 to 20 seconds, and 5 at first.

These are proved:

- Parties are taken in the line's order, which the rule doesn't change. So under a limit, lining up
  by row may change whose bags are checked.
- A party's bags are all checked if the group that it boards with is marked, or if they'd take the
  number that have boarded past the limit. Otherwise they all board. Checked bags don't count toward
  the limit, so a later party with fewer bags may still keep them.
- Under a limit, no more bags than that board, and none is left without a bin.

### On board

The gate lets the next person through as soon as there's room. Someone who sees that their bins are
full stows their bag a row short of them if they can. Otherwise they hunt from beside their own row,
which takes longer for each full bin. A space is taken as the hunt or the lift begins.

After six full bins, a passenger hands the bag to the crew, which takes as long as lifting it. That
bag still goes in the nearest bin that has room. If all 20 are full, it stays with the crew, and
counts as a *bag with no bin*.

These are proved:

- No two people occupy one cell, even on the jet bridge or when they stand up to let someone in.
- Boarding never jams, and ends with everyone in the seat on their ticket.
- Nobody overtakes. People come through the gate in the line's order, and no two in the aisle change
  places. They walk toward the back a cell at a time, at their own pace, and never past their row.
  They finish whatever they stop to do, and never wait with the way ahead clear.
- Nobody goes in past a seated neighbor, and only those who are in the way stand up.
- Every bag ends in just one place: in a bin, checked at the gate, or with no bin. No bin is
  overfilled, and no bag goes without one until every bin is full.

### The figures

A flight's time counts every tick until the last passenger is seated. *Bags checked* and *Bags with
no bin* are averages for a flight, and the download has each flight's counts. The figures, the
hold-up map, the table, the download and the replay all follow every change to a plan.

These are proved:

- The *typical* time is the first by which half of the flights had boarded, and the *slow* time is
  the first by which nine in ten had.
- A plan wins a flight if it boarded sooner, even by a tick. The download's whole seconds may not
  show that.
- Results count as up to date just when they're for the chosen settings, and for every plan's
  painting, bag rule and way of lining up.

### Hold-ups

The map is shaded by people held up, or by the time lost to aisle blocking or to seat shuffles. A
seat's figure is its average over all the flights, including those on which it was empty. Each plan
has its own scale, on which its worst seat has the strongest shade.

These are proved, a tick at a time. That the map adds up every tick of every flight is only tested.

- Each tick that someone waits or stands in a cell is charged once, to one seat and one cause. A
  queue is charged to whoever has stopped at its head, and a shuffle to whoever is let in. Someone
  who waits for room to shuffle is queuing behind whoever has that room.
- Waiting behind a slow walker is charged to nobody, and nor is waiting at the gate, even while a
  bag is tagged.
- A seat counts each person that it holds up once a flight. Nobody is blamed for their own wait, or
  while seated or walking.

It's also proved that the three worst seats are the costliest, in order, and that on one scale a
costlier seat never has a weaker shade.

Slow walkers cause about a tenth of the time that's lost on board and on the bridge. Waiting at the
gate is left out because it made the map a worse guide to which seats lengthen a boarding.

### Replays

You can replay a typical flight, a slow one or any other, and race a second plan on the same flight.
At each time on its clock, a replay shows what happened at that time.

A bag is drawn in its owner's hand until the lift ends, and only in its bin from then on. One with
no bin is then drawn nowhere. A bin looks full when six bags are drawn in it, so someone may pass
over a bin whose spaces are taken but that doesn't look full yet. A bag counts as checked from when
its owner's scan begins.

These are proved:

- A replay boards the same line as the flight that was timed. It shows people in that order, with
  their groups, and never two in one cell. It ends with everyone seated.
- It counts the checked bags of just the people that it shows.
- The bags in hands and in bins never add up to more than have boarded. They fall short by no more
  than the flight has beyond the bins' 120.

### Plans and saving

You can keep up to eight plans. A new one has no bag rule and doesn't line up by row. A plan's
painting, bag rule and way of lining up are saved, duplicated, undone and redone with it.

A name or a bag limit is saved on Enter, or when its field or the page is left. If another tab
changes it meanwhile, a half-typed name is replaced, but a half-typed limit stays. Tabs share the
open plan, so opening one opens it in every tab.

Undo and Redo open the plan that they change. They last until a reload, or until another tab changes
a plan, and never undo that tab's work.

If the saved plans can't be read, the page says so and shows the four that it starts with. The
browser keeps the old text, under "workspace.unread". A browser that's killed may lose the last
minute's changes.

These are proved:

- Painting changes just the chosen seats, in just that plan. Setting a limit, a mark or *Line up by
  row* changes just that. Which seats a drag chooses is only tested.
- Adding, renaming, opening or deleting a plan loses no other plan, and doesn't change how any plan
  boards.

### Links

A link carries a plan's name, painting, bag rule and way of lining up. It opens a plan that you
already have only if the last three all match. It carries no passenger settings, so whoever opens it
may see other times. A link or a saved plan that gives no bag rule has none, and one that gives no
way of lining up doesn't go by row.

A link is reported as damaged, and changes nothing, if it has a bad part, or has any part of a plan
without a whole painting. An address with no part of a plan opens the page as usual.

### High contrast

With forced colors on, the drawings keep their own colors, and so do their keys, the bars, the group
swatches and "Calling group". The open plan is highlighted in the list.

## Working on the code

    stet test              # runs the tests, some of them in Chromium
    stet test --scripts    # also runs test/high_contrast.py, which needs Python 3.10 or later
    stet prove             # proves the claims
    stet release           # writes the site to site/dist

The code is in site/src, and each test file is beside the code that it's about.

- rules/ has the simulation, the other plain logic and all the claims. A plan's `Strategy` says how
  it boards, and a `Study` boards a trial's flights in that way. lining_up.stet, manners.stet and
  blame.stet never run, and only say what the gate, the boarding and the blame are proved to do.
- state/ has what the page remembers, and runs the studies in workers.
- views/ draws the page.
- testing/ has the helpers that tests share, and the slow models.

Keep the spec functions, the slow models and the tests' own arithmetic apart from the code that they
check, however alike they look. Otherwise one slip would change both.

The page uses Stet's look, data table, tabs, menus, dialog, toasts, tooltips, shortcuts, icons and
undo. It leaves out extra/zoomable, because a drag on the cabin paints and can't also pan, and
extra/sortable, because the table already orders plans by their results. The rival is picked with a
plain select and not a combobox, since there are at most seven.
