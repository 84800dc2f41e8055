# Club Tour Crew Sheet

A page that shares the legs of a flying club's tour among its pilots. It evens out their minutes at
the controls, and keeps every aircraft within its load and the fuel reserve. It has no server, and
keeps the tour in the browser. It's written in Stet, whose pages are experimental.

**The sheet is a draft for each pilot's own checks.** The sample's aircraft and figures are invented.

    stet run --watch    # serves it at http://127.0.0.1:8080
    stet test           # needs Node 22.15 or later, and Chromium
    stet prove
    stet release        # writes the site to site/dist

## Using it

- Enter the **legs**, **aircraft** and **pilots** on their tabs, and set the **fuel reserve** beside
  the sheet. The sheet fills itself in, and each box shows its time, fuel and load to spare.
- **Try a swap** by choosing two seats on a leg, or by dragging someone. The page shows who gains
  minutes and what each aircraft would have to spare, before anything changes.
- **Pin** the crews to keep, and **Reshuffle** to deal the rest afresh. Every change can be undone,
  until the page is reloaded or another tab changes the tour.
- A leg that can't be flown is **left open** with the reason. The sample's Friday needs a fuel stop.
- Print the sheet, or choose a name in the chart for that pilot's own card. The **Tour** menu starts
  a new tour, and saves or opens a file.

## The rules

**Proved,** of every leg that isn't open (`keeps_every_rule` in [sheet.stet](site/src/sheet.stet)):

- Everyone has exactly one seat, and no aircraft has more people than seats.
- Every aircraft is flown by a pilot who is permitted to fly it.
- Each aircraft's fuel lasts the leg and the whole reserve, fits in its tanks, and together with its
  crew is within its allowance.
- Every pinned crew is there, just as it was pinned.

These hold because crews are checked every time that they're written on the sheet or read from a
file. The proofs show that the check implies these rules, and that no code gets round it. The search
that proposes the crews isn't proved.

**Also proved:**

- A reshuffle changes no pin and no figure, the reserve included, and never opens a filled leg.
- A swap that's allowed changes each pilot's minutes on that leg by the gain that trying it gave, and
  changes no other leg. One that's refused changes nothing. Counting a pilot's minutes is only tested.
- Time, fuel and the fuel's weight are each rounded up, by less than one minute, liter or kilogram.

**Only tested:**

- A leg is left open only if it's impossible. That's compared with trying every seating, for 300
  random small clubs.
- The reason for an open leg is right.
- The sharing is even. It matches the best possible on 40 random small tours, and brings the sample's
  pilots within 15 minutes of each other. On a larger tour, a fairer sheet may exist.
- Pins outlast changes to the figures.
- All that the page draws, and its saving, undo, files and printing.

## Decisions where the brief is silent

- Every aircraft flies every leg, with one pilot at the controls throughout. Only that pilot earns
  the minutes, and anyone may ride in anything.
- Times are for still air. Fuel is avgas at 0.72 kg a liter, and each leg starts with just the fuel
  shown. Wind, taxi, climb and balance are left to the pilots. Aircraft also have seats and a tank size.
- "Even" means the least sum of squared minutes, which is sought by simulated annealing. Ties go to
  the sheet that was found first. Passengers sit where they leave the tightest aircraft the most to
  spare. A reshuffle is a new deal, so it may be a little less even than the last, and says how it did.
- Changing a figure shares the flying out again, which may undo a swap that isn't pinned. Changing a
  name or the order of the legs doesn't.
- A pin holds one aircraft's whole crew on one leg, and nobody joins it. If that crew stops fitting,
  the pin stays and the leg is left open. A pin goes when its leg, aircraft or pilot is removed, and
  the page says so. A passenger who's removed just leaves it.
- A tour has up to 12 pilots, 5 aircraft and 30 legs, which keeps the search quick. Figures are whole
  numbers.

## The code

It's all in site/src, with each file's tests beside it.

| Files | What they do |
|-|-|
| tour, fuel, rules, sheet | The figures, and the rules that crews keep |
| packing, seating, sharing, planner | The search that fills the sheet |
| obstacles, swaps, shares, edits, words | Reasons, swaps, totals, changes and their wording |
| state, trying, screens | What the page remembers |
| app, views/ | What it draws |

It uses Stet's look, data_table, sortable, undo, uploads, avatar, icons, dialog, toasts, tabs, menus,
tooltips and shortcuts. These parts might have fitted, and were left:

- **data_table for the sheet itself,** which is a row of cabins for each leg. It has nothing to sort,
  and an open leg spans every aircraft.
- **sortable's board for the seats,** since it inserts a row where a swap exchanges two. The seats use
  its `dragging` helper.
- **MultiSelect for permissions,** since checkboxes show so few choices at a glance.
