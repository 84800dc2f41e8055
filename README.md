# Club Tour Crew Sheet

A page that shares the legs of a flying club's tour among its pilots. It evens out their minutes at
the controls, and keeps every aircraft within its load and the fuel reserve. It has no server, and
keeps the tour in the browser. It's written in Stet, whose pages are experimental.

**The sheet is a draft for each pilot's own checks.** The sample's aircraft and figures are invented.

    stet run --watch    # serves it at http://127.0.0.1:8080
    stet test           # needs Node 22.15 or later, and Chromium. Add --scripts to run test/ too
    stet prove
    stet release        # writes the site to site/dist

## Using it

- Enter the **legs**, **aircraft** and **pilots** on their tabs, and set the **fuel reserve** beside
  the sheet. The sheet fills itself in, and each box shows its time, fuel and load to spare.
- If the club always fills an aircraft to the same mark, give it a **standard fill** in its form.
- **Try a swap** by choosing two seats on a leg, or by dragging someone. The page shows who gains
  minutes and what each aircraft would have to spare, before anything changes.
- **Pin** the crews to keep, and **Reshuffle** to deal the rest afresh. Every change can be undone,
  until the page is reloaded or another tab changes the tour.
- A leg that can't be flown is **left open** with the reason. The sample's Friday needs a fuel stop.
- On landing, **mark the leg as flown** and give each aircraft's real minutes. The legs to come then
  even things out, apart from that day's. A flown leg's minutes can be corrected, and it can be unmarked.
- Print the sheet, or choose a name in the chart for that pilot's own card. The **Tour** menu starts
  a new tour, and saves or opens a file.
- **After an update, reload every open tab.** One that still runs the older page can save over what it
  doesn't know about, such as a standard fill.

## Flown legs

These must always hold:

- A flown leg's crews and figures change only when she corrects or unmarks it, undoes, redoes, or
  replaces the whole tour.
- A pilot's total is their real minutes on flown legs plus their planned minutes on the rest.
- Legs to come keep every rule under today's figures, and each flown leg's plan keeps them under its
  own, even from a file.
- Marking, correcting or unmarking a leg moves nobody on that day's legs, itself included, unless its
  recorded crews no longer keep the rules, and then only those change.

And this is how they work:

- Any leg that isn't open can be marked, in any order, with the crews that are on the sheet. Real minutes
  are whole numbers from 1 to 4,000, and are never refused on account of fuel.
- A flown leg keeps the weights, planned minutes, fuel, reserve and load to spare that it had when it was
  marked. It has no swap, pinning or fuel stop, its distance can't be changed, and it can't be removed.
  It can be moved, its day and airfields can be mended, and it shows a pilot's or an aircraft's new name.
- Marking, correcting and unmarking each even out the other legs to come around that day's, say how
  many have new crews, and are one step to undo. They pin nothing, so a reshuffle or a changed figure
  still deals that day's legs.
- A leg's day is the unbroken run of legs around it that have the same day, ignoring capitals. A leg with
  no day stands alone. The page can't know what's been flown, so **to enter several days at once, pin the
  other days' crews first.**
- An unmarked leg is an ordinary one under today's figures, with whichever of its pins today's rules
  would have kept. Everyone stays in their seat, even if there's a fairer way, as long as those crews keep
  every rule under today's club and figures. Otherwise it's dealt as after a changed figure.
- A pilot or an aircraft that's removed stays on its flown legs, and doesn't count toward the limits.
  Such a pilot stays in the chart, with their card, for as long as a flown leg seats them, and doesn't
  count toward the even share or the gap.
- One that's added isn't on the legs already flown, and never inherits a record, even by having the same
  name. So a pilot who's removed and added again starts from no minutes, as the owner wants. On a flown
  leg, "everyone" means those who were on the tour when it was marked.
- Flown legs stand out wherever they show, and not by color alone. Each gives its real and planned
  minutes, and its own reserve if that isn't today's. Once anything is flown, the chart and the cards
  split each total into flown and to come.
- Records are saved in the browser and in files. An older save has nothing flown, and nor has a new tour.

## Standard fills

These must always hold:

- An aircraft's load to spare counts all the fuel that it takes off with.
- No aircraft takes off with less than the leg and the whole reserve need, whatever its fill.
- On a tour with no standard fill, every answer is as it was before there were any.

And this is how they work:

- An aircraft's standard fill may be blank, as it is on new aircraft, in the sample and in older saves.
  Otherwise it's a whole number from 1 to its usable fuel. Anything else is refused, in the form or in
  a file, and so is lowering the usable fuel below the fill.
- An aircraft that has one takes off with just that many liters, and its boxes and the pilots' cards
  say that they're the standard fill. The load to spare, the load bar, deals, swaps and the reasons
  for open legs all go by its weight. Minutes don't change.
- **A leg that needs more than the fill, with the reserve, is left open,** as the owner wants. The page
  neither eats into the reserve nor adds fuel that the club wouldn't. The reason gives the liters needed
  and the fill, and the tanks too if they're also too small. She can raise or clear the fill, or add a
  fuel stop.
- Setting, changing or clearing it shares out the legs to come as any changed figure does, and is one
  step to undo. A flown leg keeps the fuel that it was marked with.
- It's saved in the browser and in files, and goes with the aircraft into a new tour.

## The rules

The proofs take her figures as right, and assume still air, with no fuel for taxi or climb.

**Proved,** of every leg that isn't open (`keeps_every_rule` in [sheet.stet](site/src/sheet.stet)). A leg
to come goes by today's club and figures, and a flown leg's plan by those that it was marked with:

- Everyone has exactly one seat, and everyone aboard is in the club.
- Each aircraft has one crew, and no more people than seats.
- Every aircraft is flown by a pilot who is permitted to fly it.
- Each aircraft's fuel lasts the leg and the whole reserve, and fits in its tanks.
- Each aircraft's crew and fuel together are within its allowance.
- A standard fill is weighed in full, and is no less than the fuel that the page would have worked out.
- Every pinned crew is there, just as it was pinned.

These hold because crews are **checked at run time,** every time that they're written on the sheet or
read from a file. The proofs show that the check passes just the crews that keep these rules, and that
no code gets round it. The search that proposes the crews isn't proved, and a bad proposal would leave
its leg open. Every flown leg is checked in the same way, and a file with a bad one is refused. The limits
on figures, and that ids differ, are also checked at run time.

**Also proved,** of each calculation or change that runs to its end:

*Fuel and load*

- A leg's time is rounded up to a whole minute. The fuel that's needed, for those minutes and the reserve,
  is rounded up to a whole liter, and fuel's weight to a whole kilogram.
- An aircraft takes off with its standard fill, or if it has none, with the fuel that's needed.
- The load to spare is what all that fuel and the crew leave, rounded down.
- Any fault that's found with a single crew is real, and its liters or kilograms are right.
- If a leg's reason is range, it lists just the aircraft whose tanks or standard fills are too small, in
  the fleet's order.

*Minutes*

- Whoever is at the controls earns that aircraft's minutes, which are the real ones on a flown leg and
  the planned ones on the rest. Passengers and open legs earn none.
- A pilot's total is the sum over the legs, and their flights in the chart add up to it.
- The gap is the highest total less the lowest, and the even share is the mean, to the nearest minute.
  Both count only those who are still on the tour and may fly one of its aircraft.
- Those who are listed as having left are just those who are on a flown leg and no longer on the tour.
- Each row of a pilot's card has the leg, aircraft and crew that the sheet gives them. That the card
  leaves out no leg on which they ride is only tested.

*Reshuffles, pins and swaps*

- A reshuffle changes no pin, flown leg or figure, the reserve included, and never opens a filled leg.
- Pinning adds just that pin, and unpinning removes just that pin. Neither changes a figure, a seat or a
  flown leg's record. (After unpinning on an open leg, the page shares the flying out again.)
- A swap that's allowed exchanges those two people's seats, or moves that one passenger, and moves
  nobody else on any leg. The minutes and the loads to spare then change just as trying it said.
- A swap that's refused changes nothing, and no swap changes a flown leg.

*Edits*

- Saving a pilot, an aircraft or a leg stores the figures that it's given, and keeps every pin and the
  reserve. A new one inherits no pin, permission or flown leg, even from a file.
- Removing one keeps the reserve and every pin that didn't involve it. A passenger who's removed just
  leaves their pinned crews.
- A fuel stop never makes the tour shorter. One that's no shorter than its leg is accepted, gives both
  halves the leg's pins, and changes no other leg and not the reserve.
- None of those edits removes or splits a flown leg, or changes anything on it but its day and its names.
- Sharing the flying out again after an edit changes no pin, flown leg or figure.
- A new tour has the reserve of the one before, no legs, and either all its aircraft and pilots or none.

*Marking legs as flown*

- Marking records the crews on the sheet, today's figures and the minutes that it's given. It leaves an
  open leg alone.
- A correction changes just the minutes.
- Unmarking drops the record, and any pin whose pilot or aircraft has gone. A passenger who has gone just
  leaves their pinned crew.
- None of the three changes the club, or another leg's figures, pins or record.
- Sharing out the legs to come afterward moves nobody on that day's other legs. Finding which legs those
  are is only tested.
- An unmarked leg keeps its recorded crews if they keep every rule today. (If a file's record has the
  aircraft in another order, that's only tested.)

**Only tested,** mostly against brute force that has its own arithmetic
([model.tests](site/src/model.tests)):

- A leg is left open only if it's impossible. That's tried on fresh deals, after reshuffles, and after
  each step of 60 random runs of edits.
- The reason for an open leg is true, with its kilograms, liters and longest distance, on 4,500 random
  legs, a third of them in clubs that may have standard fills. So are the distances, minutes, fuel, loads
  and people on a pilot's card, on 12 random tours.
- The sharing is even. On the random tours of up to five pilots and three legs, dealt or edited, it's the
  fairest possible. With eight pilots and three aircraft, a fairer sheet often exists. On the sample and
  24 random weeks, the pilots' typical distance from an even share (the root mean square) is less than
  2 minutes worse than on the fairest sheet. In 40 deals of the sample, the gap is at most 8 minutes.
  On 100 heavily loaded weeks, deals come within 2 minutes of each other by the same measure, though a
  rare one outside those is several minutes worse. On 8 tours of the largest size, the gap is at most
  10 minutes.
- The legs to come make up for those that were flown. In 60 more runs of edits on tours with flown legs,
  each sheet is the fairest possible and each record stays as it was marked. In 60 runs of marking,
  correcting and unmarking, each is the fairest that leaves that day's crews alone. As the sample is
  flown in 8 random ways, each is within those 2 minutes of that.
- In 30 runs that set, change and clear standard fills, only impossible legs are open, each sheet is the
  fairest possible and each record stays as it was marked. Older saves open with no fills.
- A new name reaches the records, and stays there after its owner has gone.
- The search doesn't bog down on the largest tour when an aircraft or a pilot is hard to fit. By hand,
  in Chromium, a deal takes about 0.4 s on the sample, and under a second on the largest tours tried.
- A deal's passengers sit where they leave the most to spare.
- A swap is refused only if it breaks a rule, and then says why, and still gives the loads.
- New names, or a new order for the legs or the permissions, move nobody. Reordering the legs, setting
  the reserve and reading the forms are done in the views, outside the proofs.
- A double tap or click removes only the pilot, aircraft or leg that she chose, on a page that takes a
  second to do it, and one on Save removes nobody. The touch screen is emulated.
- That each control calls the right function, and all that the page draws, with its saving, undo, files
  and printing. Names of ordinary length stay whole in their seats, at 14 widths from 320 to 1,920
  pixels. Messages and a swap that's being tried stay clear of each other, at 10 sizes in that range.
  Only Chromium is tried.

## Decisions where the brief is silent

- Every aircraft flies every leg, so one that's short of range opens the leg. The reason then names
  every aircraft whose tanks or standard fill are too small, in the fleet's order, with the liters that it
  needs and holds.
- An aircraft has one pilot at the controls for the whole leg. Only that pilot earns the minutes, and
  anyone may ride in anything.
- Still air and fuel at every landing are assumed, and the page says so. Each leg starts with just the
  fuel shown, so a headwind, taxi and climb come out of the reserve. Those and balance are left to the
  pilots. Fuel is avgas at 0.72 kg a liter. Aircraft also have seats and a tank size.
- The load bar shows what a standard fill has beyond the leg and the reserve as extra fuel.
- The reserve changes only when she sets it, opens a file, loads the sample, or undoes or redoes one of
  those. So a new tour keeps it, with or without the aircraft and pilots. An entry that's refused gets a
  message with the reserve that's in force. That stays until she dismisses it, a reserve is accepted, or
  the reserve changes in another way.
- "Even" means the least sum of squared minutes, which is sought by simulated annealing. Ties go to
  the sheet that was found first. Passengers sit where they leave the tightest aircraft the most to
  spare. A reshuffle is a new deal, so it may be a little less even than the last. It says how it did,
  and can be undone.
- Changing a figure shares the flying out again, which may undo a swap that isn't pinned. The page says
  how many legs have new crews. A leg whose pilots stay, and whose crews still fit, keeps its passengers
  where they were. Changing a name or the order of the legs moves nobody.
- A pin holds one aircraft's whole crew on one leg, and nobody joins it. It never gives way: if that crew
  stops fitting, the leg is left open. A pin goes when its leg, aircraft or pilot is removed, and
  the page says so. A passenger who's removed just leaves it. If a file's pins clash, or name a pilot
  or aircraft that isn't on the tour, their leg stays open until they're taken off.
- A flown leg's pins are out of sight, and stay as they were until it's unmarked. That's when any that
  have lost their pilot or aircraft go, and the page says so.
- If a file leaves a leg open that could be flown, marking another leg of that day fills it, since that
  moves nobody.
- Someone who loses every permission keeps the minutes that they've flown, but like anyone who may fly
  nothing, doesn't count toward the even share or the gap. Someone who has left stays in the chart even if
  they only rode, and their card has just their flown legs.
- An aircraft has one color on every leg, and one that's been removed is gray. Flown legs still show if
  every pilot or aircraft has been removed.
- A pilot's card gives each leg's day, if it has one, and its distance. Where they ride, it says who is
  at the controls. On screen and on paper, it has the same warnings as the foot of the page.
- If a tap or a click puts another control in its place, as removing a row or saving a form does, a second
  one in that spot is dropped until the page has shown the change, however long that takes. After a tap,
  it's dropped for half a second more. Quick presses elsewhere, or on a control that stays put, all count.
- Messages go above a swap that's being tried, or beside it in a wide window, and never over it. If the
  window is too low for them all, they scroll.
- A fuel stop's two distances are hers to enter. If they add up to less than the leg, the form stays open
  and gives both their sum and the leg's distance. Either half can be edited afterward, like any leg.
- The tour is kept in the browser's storage, and a file is the backup. A browser that crashes can lose
  the last minute's changes. A form that's half filled in is dropped if another tab changes the tour.
- If the saved tour can't be read, the page shows the sample, with a warning until her first change. That
  tour is set aside in the browser, and the page has no way to get it back. The owner has accepted this.
- A tab that has missed another tab's change doesn't save over it. It shows the newer tour, and says
  that her last step wasn't done.
- A tour has up to 12 pilots, 5 aircraft and 30 legs, which keeps the search quick. Figures are whole
  numbers.

## The code

It's all in site/src, with each file's tests beside it. The random runs of edits are in revising.tests,
and the owner's cases are in flown_legs.tests for flown legs, and standard_fills.tests for standard fills. Double
taps need a real clock, so their tests are scripts, in test/.

| Files | What they do |
|-|-|
| tour, fuel, rules, sheet | The figures, and the rules that crews keep |
| counting | Lemmas for the proofs about seats and minutes |
| packing, seating, sharing, planner | The search that fills the sheet |
| obstacles, swaps, shares, edits, words | Reasons, swaps, totals, changes and their wording |
| records | Marking, correcting and unmarking a flown leg |
| ids, pruning, renaming | New ids, what's left of the pins when someone goes, and names in records |
| state, trying, screens | What the page remembers |
| changes | Each change that it can make, and its message |
| app, views/ | What it draws |

It uses Stet's look, data_table, sortable, undo, uploads, avatar, icons, dialog, toasts, tabs, menus,
tooltips and shortcuts. These parts might have fitted, and were left:

- **data_table for the sheet itself,** which is a row of cabins for each leg. It has nothing to sort,
  and an open leg spans every aircraft.
- **sortable's board for the seats,** since it inserts a row where a swap exchanges two. The seats use
  its `dragging` helper.
- **gestures' Taps for double taps,** since it's for the taps on one picture, and doesn't go by when the
  page was redrawn.
- **MultiSelect for permissions,** since checkboxes show so few choices at a glance.
