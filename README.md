# Club Tour Crew Sheet

This page is for whoever organizes a flying club's tour. You enter the legs, the aircraft and the pilots,
and it fills in the crews for every leg. It shares out the minutes at the controls as evenly as it can,
while keeping each aircraft within its load and your fuel reserve. It has no server, and keeps the tour in
your browser.

**The sheet is a draft for each pilot's own checks.** The sample's aircraft and figures are invented.

The page is written in Stet, whose web pages are experimental. To start it, you need Stet and Node 22.15
or later. Run this in the project's folder, and open http://127.0.0.1:8080.

    stet run --watch

## From an open leg to a printed card

The page opens on a sample week, with eight pilots, three aircraft and nine legs. If you've changed it,
choose **Tour**, **Load the sample…** and **Load it** first.

1. **Find the open leg.** Leg 7, on Friday, has no crews. It says "Pipit needs 77 L with the reserve, and
   its tanks hold 72 L.", and that a leg of up to 245 nm would work.
2. **Give it a fuel stop.** Press **Add a fuel stop**, stop at Moor End, enter 134 nm from Northwick and
   140 nm on to Abbey Sands, and press **Save**. All ten legs now have crews. The chart gives an even share
   of 258 min, and the pilots are 3 min apart from most to least.
3. **Try a swap.** On leg 1, choose Fergus, who is riding in Kestrel, and then Amara, who is flying Heron.
   Before anything changes, the page says that Fergus gains 45 min and Amara loses 45 min. Heron would have
   7 kg to spare, and Kestrel 102 kg.
4. **Keep it.** Press **Swap and pin**. Both crews are pinned, so no reshuffle will move them. A swap
   changes only its own leg, so the pilots are now 90 min apart.
5. **Record the flight.** On leg 1, press **Mark as flown**, change Heron's minutes from 45 to 55, and press
   **Save**. Eight of the legs to come get new crews to make up for it, and the pilots are 4 min apart.
6. **Print a card.** Choose Fergus's name in the chart. His card gives him 258 min at the controls, with 55
   flown and 203 to come. Its first row has him flying Heron, with 57 L of fuel and 7 kg to spare. Press
   **Print this card**.

For your own tour, choose **Tour** and **Start a new tour…**, and fill in the **Legs**, **Aircraft** and
**Pilots** tabs. The fuel reserve is set beside the sheet. **Reshuffle** deals all the unpinned crews
afresh, and the printer button prints the whole sheet.

## The rules that must always hold

A leg is *to come* while it has crews that are yet to fly it, *flown* once you've marked it, and *open* if
it has no crews. Rules 1 to 5 hold of every leg that isn't open, even in a file. A leg to come goes by
today's club and figures, and a flown leg's plan by those that it was marked with.

1. Everyone has exactly one seat, and everyone aboard is in the club.
2. Each aircraft has one crew, no more people than seats, and a pilot who is permitted to fly it.
3. Each aircraft takes off with enough fuel for the leg and the whole reserve, whatever its standard fill,
   and that fuel fits in its tanks.
4. Each aircraft's crew and all the fuel that it takes off with are within its allowance. Its load to
   spare counts all of that fuel.
5. Every pinned crew is there, just as it was pinned.
6. A leg that can't keep those rules is left open, with the reason.
7. A pilot's total is their real minutes on flown legs plus their planned minutes on the rest.
8. A flown leg's crews and figures change only when you correct or unmark it, undo, redo, or replace the
   whole tour.
9. Marking, correcting or unmarking a leg moves nobody on that day's legs, itself included. The one
   exception is an unmarked leg whose crews no longer keep the rules, and then only that leg changes.

## The other rules

### What you can enter

- A tour has up to 12 pilots, 5 aircraft and 30 legs, which keeps the search quick.
- Two pilots or two aircraft can't be given the same name, even in other capitals, and no name is blank.
- Figures are whole numbers. An aircraft has 1 to 6 seats, a speed of 30 to 400 kt, a burn of up to 1,000 L an
  hour, up to 1,000 L of usable fuel, and an allowance of up to 2,000 kg. A pilot weighs 20 to 300 kg with their
  bag. A leg is up to 2,000 nm, and its real minutes are up to 4,000. The reserve is 0 to 240 min, and is the
  only figure that may be 0.
- An aircraft's *standard fill* is a mark that the club always fills it to. It's blank, as on a new aircraft
  and in the sample, or else from 1 L to the usable fuel, which then can't be lowered below it.

### Fuel and load

- Times are for still air, and fuel is assumed at every landing. Each leg starts with just the fuel that's
  shown, so a headwind, taxi and climb come out of the reserve. Those, balance and runways are left to the
  pilots. Fuel is weighed as avgas, at 0.72 kg a liter.
- A leg's time is rounded up to a whole minute. The fuel that's needed, for those minutes and the reserve,
  is rounded up to a whole liter, and its weight to a whole kilogram.
- An aircraft takes off with just its standard fill, or if it has none, just the fuel that's needed. Everything
  goes by that fuel's weight, and the load to spare is rounded down. Boxes and cards say when it's a standard
  fill, and the load bar shows what's beyond the leg and the reserve as extra fuel.
- The reserve changes only when you set it, open a file, load the sample, or undo or redo one of those. A
  refused entry gets a message with the reserve that's in force. That stays until you dismiss it, a reserve
  is accepted, or the reserve changes in another way.

### Open legs and fuel stops

- Every aircraft flies every leg, so one that's short of range opens the leg. The reason names every
  aircraft whose tanks or standard fill are too small, in the fleet's order. It gives the liters needed,
  any fill, and the tanks if they're too small. The page never tops up a fill, but you can raise or clear it.
- If range or weight is the reason and a shorter leg would work, the page gives the longest that would. It
  then offers a fuel stop, unless the tour already has 30 legs.
- You enter a stop's two distances. If they add up to less than the leg, the form stays open and gives both
  figures. Both halves have the leg's day and pins, and can be edited like any other leg.

### Sharing out the flying

- One pilot is at an aircraft's controls for the whole leg, and only that pilot earns its minutes. Anyone
  may ride in anything.
- "Even" means the least sum of squared minutes, which is sought by simulated annealing. Ties go to the
  sheet that was found first. Passengers sit where they leave the tightest aircraft the most to spare.
- The *even share* is the mean of the totals, to the nearest minute, and the *gap* is the highest less the
  lowest. Both count only those who are on the tour and may fly one of its aircraft. Anyone else keeps the
  minutes that they've flown.
- A reshuffle is a new deal, so it may be a little less even than the last. It says how it did.
- Changing a figure, such as a weight or a standard fill, shares out the legs to come again, which may undo
  a swap that isn't pinned. The page says how many legs have new crews. A leg whose pilots stay, and whose
  crews still fit, keeps its passengers where they were. Changing a name or the legs' order moves nobody.

### Swaps and pins

- You try a swap by choosing two seats on a leg, or by dragging someone. The page shows who gains minutes
  and what each aircraft would have to spare, and refuses a swap that would break a rule.
- A pin holds one aircraft's whole crew on one leg, and nobody joins it. It never gives way, so if that crew
  stops fitting, the leg is left open. Unpinning on an open leg shares the flying out again.
- A pin goes when its leg, its aircraft or its pilot is removed, and the page says so. A passenger who's
  removed just leaves it.
- If a file's pins clash, or name a pilot or an aircraft that isn't on the tour, their leg stays open until
  they're taken off. Removing someone else doesn't mend them.

### Flown legs

- Any leg that isn't open can be marked, in any order, with the crews that are on the sheet. Real minutes
  are never refused on account of fuel, and can be corrected later.
- A flown leg keeps the weights, planned minutes, fuel, reserve and load to spare that it was marked with.
  It has no swap, pinning or fuel stop, its distance can't be changed, and it can't be removed. It can be
  moved, its day and airfields can be mended, and it shows a pilot's or an aircraft's new name.
- Marking, correcting and unmarking each even out the other days' legs to come, and say how many have new
  crews. They pin nothing, so a reshuffle or a changed figure still deals that day's legs. If a file left
  one of that day's legs open although it could be flown, they fill it, since that moves nobody.
- A leg's day is the unbroken run of legs around it that have the same day, ignoring capitals. A leg with
  no day stands alone. The page can't know what's been flown, so **to enter several days at once, pin the
  other days' crews first.**
- An unmarked leg is an ordinary one under today's figures. Everyone stays in their seat, even if there's a
  fairer way, as long as those crews keep every rule. Otherwise it's dealt as after a changed figure.
- A flown leg's pins are out of sight, and stay as they were until it's unmarked. Then they lose every pilot,
  aircraft and passenger that isn't on the tour, and the page says if a pin has gone.
- A pilot or an aircraft that's removed stays on its flown legs, and doesn't count toward the limits. Such a
  pilot stays in the chart for as long as a flown leg seats them, even if they only rode, and their card has
  just those legs. Flown legs still show if every pilot or aircraft has been removed.
- A pilot or an aircraft that's added isn't on the legs already flown, and never inherits one, even by
  having the same name. So a pilot who's removed and added again starts from no minutes.

### What the page shows

- An aircraft has one color on every leg, and one that's been removed is gray.
- Flown legs stand out wherever they show, and not by color alone. Each gives its real and planned minutes,
  and its own reserve if that isn't today's. Once anything is flown, the chart and the cards split each
  total into flown and to come.
- A pilot's card gives each leg's day, if it has one, and its distance. Where they ride, it says who is at
  the controls. On screen and on paper, it has the same warnings as the foot of the page.
- Messages go above a swap that's being tried, or beside it in a wide window, and never over it. If the
  window is too low for them all, they scroll.
- If a tap or a click puts another control in its place, as removing a row or saving a form does, a second
  one in that spot is dropped until the page has shown the change, however long that takes. After a tap,
  it's dropped for half a second more. Quick presses elsewhere, or on a control that stays put, all count.

### Saving and undoing

- Each change is one step to undo, until the page is reloaded or another tab changes the tour. A step
  that's undone can be redone until you make another change.
- The whole tour, with its pins, flown legs and standard fills, is kept in the browser's storage. A browser
  that crashes can lose the last minute's changes, so save a file from the **Tour** menu as a backup.
- A file whose crews or figures break the rules is refused. Saves from before there were flown legs or
  standard fills open without any.
- If the saved tour can't be read, the page shows the sample, with a warning until your first change. That
  tour is set aside in the browser, and the page has no way to get it back.
- A new tour has no legs, and keeps the reserve. It has either all the aircraft and pilots, with their
  standard fills, or none of them.
- A tab that has missed another tab's change doesn't save over it. It shows the newer tour, and says that
  your last step wasn't done. A form that's half filled in is dropped if another tab changes the tour.
- **After an update, reload every open tab.** One that still runs the older page can save over what it
  doesn't know about, such as a standard fill.

## How far the rules are checked

All of these checks take your figures as right, and assume still air with no fuel for taxi or climb.

### Checked at run time

Crews are checked against rules 1 to 5 every time that they're written on the sheet or read from a file,
and so is every flown leg. The search that proposes the crews isn't proved, but a bad proposal would only
leave its leg open. The limits on figures, and that ids differ, are also checked at run time.

### Proved

The check passes just the crews that keep rules 1 to 5, and no code gets round it (`keeps_every_rule` in
[sheet.stet](site/src/sheet.stet)). These are proved too, of each calculation or change that runs to its end.

- **Fuel and load.** The time, the fuel that's needed, the fuel aboard and the load to spare are as given
  above. Any fault that's found with a single crew is real, with the right liters or kilograms. If a leg's
  reason is range, it lists just the aircraft that are short of it, in the fleet's order.
- **Minutes.** Only the pilot at the controls earns minutes. Totals keep rule 7, and the chart's flights add
  up to them. The gap, the even share and the list of those who have left are right. Each row of a card has
  the leg, aircraft and crew that the sheet gives that pilot.
- **Sharing.** Reshuffling, or sharing out again, changes no pin, flown leg, figure or reserve. A reshuffle
  never opens a leg that had crews.
- **Pins.** Pinning adds just that pin, and unpinning removes just that pin. Neither changes anything else,
  apart from the sharing out that follows on an open leg.
- **Swaps.** One that's allowed moves just the people chosen, and changes the minutes and loads just as trying
  it said. One that's refused changes nothing, and none changes a flown leg.
- **Edits.** Saving a pilot, an aircraft or a leg stores the figures that it's given, and keeps every pin. A
  new one inherits no pin, permission or flown leg, even from a file. Removing one keeps every pin that didn't
  involve it, and a passenger just leaves theirs. A fuel stop never makes the tour shorter. One that's long
  enough is accepted, gives both halves the leg's pins, and changes no other leg. None of these changes the
  reserve, or anything about a flown leg but its day and its names. A new tour starts as given above.
- **Flown legs.** Marking records the sheet's crews, today's figures and the minutes that it's given, and
  leaves an open leg alone. A correction changes just the minutes. Unmarking drops the record, and takes
  whoever has gone out of the pins. None of these changes the club, or another leg's figures, pins or record.
  Rule 9 is proved of the legs that are found to be that day's, but finding them is only tested. So is
  unmarking a leg from a file whose record has the aircraft in another order.

### Only tested

Most of these tests compare the page with brute force that has its own arithmetic
([model.tests](site/src/model.tests)).

- A leg is left open only if it's impossible, after deals, reshuffles and random runs of edits. The reason is
  true, with its figures, on 4,500 random legs, with and without standard fills.
- On random tours of up to five pilots and three legs, the sheet is the fairest that the rules allow. That's
  tried after deals, edits, changed fills and marking, and each flown leg stays as it was marked.
- With eight pilots and three aircraft, a fairer sheet often exists. The pilots' typical distance from an even
  share (the root mean square) is within 2 minutes of the best, on 24 random weeks and on the sample, both
  before and as it's flown. On 100 heavily loaded weeks, deals are that close to each other, though a rare one
  outside those is several minutes worse. The gap is at most 8 minutes in 40 deals of the sample, and at most
  10 on 8 tours of the largest size.
- The search doesn't bog down when an aircraft or a pilot is hard to fit. Timed by hand, a deal takes about
  0.4 s on the sample, and under a second on the largest tours tried.
- Passengers sit where they leave the most to spare. A swap is refused only if it breaks a rule, and then it
  says why, and still gives the loads.
- New names or a new order move nobody, and a new name reaches the flown legs. Reordering the legs, setting
  the reserve and reading the forms are all outside the proofs.
- Each control calls the right function, and the page draws, saves, undoes and prints what it should. That
  includes the walk through the sample, older saves, every row and figure of a card, and double taps on a slow
  page. Ordinary names stay whole in their seats, and messages stay clear of a swap, at widths from 320 to
  1,920 pixels. Only Chromium is tried, and its touch screen is emulated.

## Working on the code

    stet test           # needs Chromium. Add --scripts to run test/ too
    stet prove
    stet release        # writes the site to site/dist

The code is in site/src. Its comments call the organizer "she", as [SPEC.md](SPEC.md) does.

| Files | What they do |
|-|-|
| tour, fuel, rules, sheet | They define the figures, the rules that crews keep, and each leg's status. |
| counting | It has the lemmas for the proofs about seats and minutes. |
| packing, seating, sharing, planner | They search for the crews. |
| edits, records | They edit a tour, and mark, correct and unmark its legs. |
| ids, pruning, renaming | They choose new ids, take those who have gone out of pins, and rename people in records. |
| obstacles, swaps, shares, words | They work out the reasons, swaps and totals, and word them. |
| changes | It makes each change that a view asks for, and shows its message. |
| state, trying, screens | They remember the sheet and its history, the swap that's being tried, and the screen. |
| sample | It's the tour that the page opens with. |
| app, views/ | They draw the page. |

Each file's tests are beside it. Those that span several files are in flown_legs, standard_fills, printing,
limits, walkthrough and revising, which has the random runs of edits. They share the clubs in fixtures, the
steps in browsing and the brute force in model. Double taps need a real clock, so their tests are scripts,
in test/. Keep the spec functions, model.tests and the exact search in sharing.tests apart from the code
that they check, even where they look like copies of it.

The page uses Stet's look, data_table, sortable, undo, uploads, avatar, icons, dialog, toasts, tabs, menus,
tooltips and shortcuts. These parts might have fitted, and were left:

- The sheet itself isn't a **data_table,** since it has nothing to sort, and an open leg spans every aircraft.
- The seats don't use **sortable's board,** since that inserts a row where a swap exchanges two. They do use
  its `dragging` helper.
- Double taps don't use **gestures' Taps,** since that's for the taps on one picture, and doesn't go by when
  the page was redrawn.
- Permissions don't use **MultiSelect,** since checkboxes show so few choices at a glance.
