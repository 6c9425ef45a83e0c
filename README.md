# Boarding Group Painter

Paint an aircraft's 180 seats with the order in which they're called. The page boards made-up
passengers, flight after flight, and shows how long each plan takes and whose seats hold up the
most people. It runs in the browser, with no server, and keeps your plans there.

- **Paint.** Pick a group and drag over seats, or use the arrows and Enter. Start from one of six
  patterns, and keep up to eight plans.
- **Read the hold-ups.** The second cabin is shaded by people held up, or by the time lost to aisle
  blocking or seat shuffles. It follows each stroke.
- **Watch it board.** Replay a typical or a slow flight, and race another plan with the same
  passengers.
- **Compare.** *Typical* is the time by which half of the flights were seated, and *slow* is nine in
  ten. Copy a link to a plan, or download every flight's time.

It's written in Stet, whose pages are experimental. It has been tried only in Chromium.

    stet run --watch    # serves it at http://127.0.0.1:8080, and needs Node 22.15 or later
    stet test           # runs the tests, some of them in Chromium
    stet prove          # proves the claims
    stet release        # writes the site to site/dist

## The rules, and what's proved

These are proved for every painting and every load of passengers. The files are in site/src/rules.

| Rule | What's proved | Where |
|-|-|-|
| No two people occupy one aisle cell | It holds after every move, on the jet bridge too, and for those who stand up to let someone in. | aisle.stet |
| Every passenger ends in their assigned seat | Boarding never jams, and ends with everyone in the seat on their ticket. Nobody walks past their row to reach it, and no seat is sold twice. | boarding.stet, load.stet |
| A family boards with the earliest group held by any member | Each person is called with that group, groups line up in order, and no stranger comes between members of a family in the line. | gate.stet |
| Compared plans use the same passengers, bags and walking speeds | A painting only reorders a flight's passengers. Each time in a study comes from the passengers that the settings and the flight's number give. | gate.stet, study.stet |

That all the studies in one comparison have the same settings is checked each time one is added.

It's also proved that no bin is overfilled, that a percentile of the times is one that a flight
really took and has the right share of flights under it, and that painting changes just the seats
that it's given.

**Only tested:** how long things take, which bin is chosen, who is blamed for a hold-up, the totals
and shading, how passengers and families are made up, that a replay matches its study, and all that
the page draws or saves. The timings and the blame are compared with small boardings that were
worked out by hand. Page tests read the figures and drawings back, and compare them with the
simulation's raw results.

## Where the brief was silent

The timings are plausible guesses, and weren't measured on real flights. "How it works", on the
page, lists them.

- There's one aircraft, with 30 rows of six seats and one door, and up to six groups.
- Nobody overtakes or walks back up the aisle. Someone who sees that their bins are full stows a
  bag a row short of them if they can. Otherwise they hunt from beside their own row, which takes
  longer for each full bin.
- A queue is charged to whoever has stopped at its head, and a shuffle to whoever is let in.
  Waiting at the gate, or behind a slow walker, isn't counted. So a front seat, which has less
  aisle behind it, can hold up fewer people than a rear one.
- A seat's figure is its average over all the flights, including those on which it was empty. Its
  shade is relative to the worst seat of the same plan.
- Flights are numbered, and a number always gives the same people for the same settings. A link
  holds a plan's name and painting, but not those settings.

## The code

In site/src, rules/ is the simulation and the other plain logic, with no vars or views. state/ has
what the page remembers, and runs the studies in workers. views/ draws it.

It uses Stet's look, data table, tabs, menus, dialog, toasts, tooltips, shortcuts, icons and undo.
It leaves out extra/zoomable, because a drag on the cabin paints and can't also pan, and
extra/sortable, because the table already orders plans by their results. The rival is picked with a
plain select and not a combobox, since there are at most seven.
