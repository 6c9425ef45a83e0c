# Boarding Group Painter

Paint an aircraft's 180 seats with the order in which they're called. The page boards made-up
passengers, flight after flight, and shows how long each plan takes and whose seats hold up the
most people. It runs in the browser, with no server, and keeps your plans there.

- **Paint.** Pick a group and drag over seats, or use the arrows and Enter. Start from one of six
  patterns, and keep up to eight plans.
- **Line up by row.** Below the painting, have each group board from the back row to the front.
- **Check bags.** Below the painting, limit how many bags may board, or mark the groups that check
  theirs at the gate.
- **Read the hold-ups.** The second cabin is shaded by people held up, or by the time lost to aisle
  blocking or seat shuffles. It follows each stroke. Point at a seat, or use the arrows, for its
  exact figures.
- **Watch it board.** Replay a typical or a slow flight, and race another plan with the same
  passengers.
- **Compare.** *Typical* is the time by which half of the flights were seated, and *slow* is nine in
  ten. Copy a link to a plan, or download every flight's time and bags.

It's written in Stet, whose pages are experimental. It has been tried only in Chromium.

    stet run --watch    # serves it at http://127.0.0.1:8080, and needs Node 22.15 or later
    stet test           # runs the tests, some of them in Chromium
    stet prove          # proves the claims
    stet release        # writes the site to site/dist

## Lining up by row

Each plan has a switch, *Line up by row*, which is off in a new plan. With it off, parties board
within their group in the order that they reached the gate. With it on, each group lines up from row
30 to row 1, and those who have the same row keep the order that they'd have with it off.

- A family that sits across two rows stays together, and stands between them: after everyone else
  in the rear row, and before everyone else in the front one. Its members in the rear row go first.
- Groups are still called in order, and lining up takes no time. Nobody's group, seat or walking
  speed changes, nor the bag that they bring.
- The bag rule takes the line in its new order, so other people's bags may be the ones checked.
- The figures, the hold-up map, the table, the download and the replay all follow the switch, and
  changing it puts them out of date.
- It's saved, duplicated, undone and redone with its plan, and a link carries it. A link with a bad
  switch is reported as damaged. Older plans and links have it off.

## Checking bags at the gate

A plan's *bag rule* has two parts. Either or both may be used, and a new plan has neither.

- **Bag limit** is how many bags may board, as a whole number from 0 to 120, or empty for no limit.
  Anything else is refused with a message, and the old limit stays.
- **Groups that check bags** are any of the six. A mark shows on the group where it's picked for
  painting.

Parties are taken in the line's order, which the rule doesn't change. A party is a family or one
person, and its bags all board or are all checked. They're checked if the group that it boards with
is marked, or if they'd take the number that have boarded past the limit. Checked bags don't count
toward the limit, so a later party with fewer bags may still keep them.

- Someone whose bag is checked takes longer at the scan, by the time for *Tagging a bag*, and then
  boards as someone with no bag. That's a passenger setting, from 0 to 20 seconds and 5 at first.
  The wait behind them is at the gate, so it's charged to no seat.
- *Bags checked* and *Bags with no bin* are averages for a flight, and the download has each
  flight's counts. A bag has no bin when it boarded and all 20 bins were full. A replay counts a bag
  as checked from when its owner's scan begins.
- Every bag ends in just one place: in a bin, checked at the gate, or with the crew for want of a
  bin. Under a limit, no more bags than that board, and none is left without a bin.
- The rule is saved, duplicated, undone and redone with its plan, and a link carries it. A link
  opens a plan that you already have only if its painting, rule and *Line up by row* all match, and
  one with a bad rule is reported as damaged. Older plans and links have no rule.

## The rules, and what's proved

The proofs cover the simulation, for every painting and bag rule, with *Line up by row* on or off.
They hold for any passengers who each have a seat of their own, and it's proved that the page makes
up no others. **Nothing that the page draws, saves or downloads is proved.** That's only tested, as
are the other jobs that are listed at the end.

A *cell* is room for one person in the aisle or on the jet bridge, and a *tick* is half a second. The
files are in site/src/rules.

| Rule | What's proved | Where the proof stops | Files |
|-|-|-|-|
| No two people occupy one aisle cell | It holds after every move, and at every moment of a replay. It covers the jet bridge, and people who stand up to let someone in. | | aisle, replay |
| Every passenger ends in their assigned seat | Boarding never jams, and ends with everyone in the seat on their ticket. Nobody walks past their row on the way in. A replay ends with everyone seated. | | boarding, load, replay |
| A family boards with the earliest group held by any member | Each person is called with that group, and groups line up in order. No stranger comes between members of a family. Of those who share one side of a row, whoever sits nearest the window goes first. | | gate |
| Compared plans use the same passengers, bags and walking speeds | The settings and a flight's number alone decide who's on it. A painting and the switch only reorder those people, and a bag rule only checks some of their bags. A replay boards the same line as the flight that was timed. | That compared plans have the same settings is checked each time that results come in. That both plans in a race get the same flight is only tested. | gate, bag_check, study, replay |
| A party's bags all board or are all checked | They're checked if the party's group is marked, or if they'd take the number that have boarded past the limit, and never otherwise. The line keeps its order. | | bag_check |
| Every bag ends in just one place | On each flight, the bags in bins, checked and with no bin add up to those that were brought. None is left without a bin until the bins hold 120. | That *Bags checked* and *Bags with no bin* each report the right share of that total is only tested. | boarding, study |
| At every moment of a replay, each bag that has boarded is in just one place | The bags in hands and in bins never add up to more than have boarded. They fall short by no more than the flight has beyond the bins' 120, which go to the crew. | That each bag leaves the hand just as its lift ends, and shows in the right bin, is only tested. | boarding, replay |
| Under a limit, no more bags than that board, and none is left without a bin | It holds on every flight, whichever groups are marked. | | bag_check, study |
| People stand up to let others in | Nobody goes in past a seated neighbor, and only those who are in the way stand up. | | boarding, manners |
| Nobody overtakes | People come through the gate in the line's order, and no two in the aisle ever change places. They walk toward the back a cell at a time, at their own pace, and finish whatever they stop to do. | That the gate lets the next person through as soon as there's room is only tested. | boarding, manners |
| A queue is charged to whoever has stopped at its head, and a shuffle to whoever is let in | Each tick that someone waits or stands in a cell is charged once, to that seat and cause. Waiting at the gate or behind a slow walker is charged to nobody. A seat counts each person that it holds up once a flight. Nobody is blamed for their own wait, or while seated or walking, and nobody waits with the way ahead clear. | It's proved a tick at a time. That the map adds up every tick of every flight is only tested. | holdups, blame, manners |
| With the switch off, the order within a group is left to chance | Parties keep the order that they reached the gate in. | That this order owes nothing to a party's size, seats, bags or pace is only tested, over 300 flights. | gate |
| With it on, each group lines up from the back | Parties go by their rearmost row, then by their frontmost, and then in the order that they reached the gate. A family's rear row goes first. | That the rows still run from 30 to 1 when there are families is only tested, as is that a family's members in one row keep their order. | gate |
| The switch changes only the order within a group | On or off, the line has the same people, with the same groups, seats and walking speeds, and the same bags brought. | Under a bag limit, it may change whose bags are checked. | gate |
| The timings are those in "How it works" | Everyone walks a row in 1 to 2 seconds, and is given 5 to 18 seconds for lifting a bag. | That lifting, scanning, tagging, hunting and sitting take the times that it lists is only tested. | load |

It's also proved that:

- No bin is overfilled, and a hunt comes up empty only when every bin is full.
- The typical and slow times are the first by which half, and nine in ten, of the flights had
  boarded. A win is a flight that boarded sooner, even by a tick, which the download's whole seconds
  may not show.
- The three worst seats are the costliest, in order. On one scale, a costlier seat is never paler.
- Painting changes just the chosen seats, in just that plan, and setting a limit, a mark or the
  switch changes just that. Adding, renaming, opening or deleting a plan loses no other plan, and
  changes no painting, bag rule or switch.
- Results count as up to date when they're for the chosen settings and for every plan's painting,
  bag rule and switch, and never otherwise.
- A replay shows people in the line's order, with their groups, and counts the checked bags of just
  the people that it shows.

A proof says nothing about a step that stops with an error, such as on a number that's too large.
Moving the passengers on by a tick is proved never to do so.

**Also only tested:**

- **The passengers:** how many people, bags and families a flight has, and where they sit.
- **The boarding:** which bin a bag goes in, that a flight's time counts every tick, and that the
  times with the switch off are those from before there was a switch.
- **The figures:** every average, who counts as going early, which causes each kind of shading adds
  up, the scale of the shading, and which rival is the best.
- **The two sides:** that under a painting that's the same on both, they differ only by chance. It's
  tested seat by seat, over 200 flights each of many crowds, paintings and bag rules.
- **A replay:** that what it shows at each time on its clock is what happened at that time.
- **The controls:** which seats a drag chooses, reading a bag limit, Undo and links.
- **High contrast:** test/high_contrast.py reads pictures of the page from Chromium, which emulates
  forced colors. It needs Python 3.10 or later, and `stet test --scripts` runs it.

The tests compare whole flights with four slow, plain models: of the line by row, the bags that are
checked, the boarding and the blame. Small boardings were also worked out by hand. Page tests read
the figures and drawings back, and compare them with the simulation's own results, and with the
owner's figures for bag rules and for lining up by row.

## Where the brief was silent

The timings are plausible guesses, and weren't measured on real flights. "How it works", on the
page, lists them.

- There's one aircraft, with 30 rows of six seats and one door, and up to six groups.
- Nobody overtakes or walks back up the aisle. Someone who sees that their bins are full stows a
  bag a row short of them if they can. Otherwise they hunt from beside their own row, which takes
  longer for each full bin. A bag that's handed to the crew on board still costs its owner the lift.
- A replay draws a bag in its owner's hand until the lift ends, and only in its bin from then on.
  One that's left with the crew for want of a bin is then drawn nowhere. A bin looks full when six
  bags are drawn in it. A space is taken as the hunt or the lift begins, so someone may pass over a
  bin that doesn't look full yet.
- A queue is charged to whoever has stopped at its head, and a shuffle to whoever is let in.
  Someone who waits for room to shuffle is queuing behind whoever has that room. Waiting behind a
  slow walker, which is about a tenth of the time lost on board and on the bridge, isn't counted.
- Waiting at the gate isn't counted either. Counting it made the map a worse guide to which seats
  lengthen a boarding.
- A seat's figure is its average over all the flights, including those on which it was empty. Each
  plan has its own shading scale, on which its worst seat is darkest.
- Flights are numbered, and a number always gives the same people for the same settings.
- Nothing but the painting and chance makes one side of the aisle hold up more people than the
  other. Flights come in pairs, and one of each, picked by chance, seats and orders its families
  from the left, and the other from the right.
- Undo and Redo open the plan that they change. They last until a reload, or until another tab
  changes a plan, and never undo that tab's work.
- A name or a bag limit is saved on Enter, or when its field or the page is left.
- Tabs share the open plan, so opening one opens it in every tab.
- A link with any part of a plan, but not a whole painting, is reported as damaged and changes
  nothing. An address with no part of a plan opens the page as usual.
- A link carries no passenger settings, so whoever opens it may see other times.
- With forced colors on, the drawings keep their own colors, and so do their keys, the bars, the
  group swatches and "Calling group". The open plan is highlighted in the list.
- A browser that's killed may lose the last minute's changes.
- If the saved plans can't be read, the page says so and shows the four that it starts with. The
  browser keeps the old text, under "workspace.unread".

## The code

In site/src, rules/ is the simulation and the other plain logic, with no vars or views. state/ has
what the page remembers, and runs the studies in workers. views/ draws it. In rules/, manners.stet and
blame.stet never run, and only say what the boarding and the blame are proved to do.

It uses Stet's look, data table, tabs, menus, dialog, toasts, tooltips, shortcuts, icons and undo.
It leaves out extra/zoomable, because a drag on the cabin paints and can't also pan, and
extra/sortable, because the table already orders plans by their results. The rival is picked with a
plain select and not a combobox, since there are at most seven.
