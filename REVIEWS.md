# Reviews

## 2027-01-08, after standard fills (acf1778)

**No bug was found.** I read all the code, and tried these on the built page, in Chromium only:

- 671 random steps on the sample, among them fills, weights, reserves, pins, swaps, fuel stops, marking,
  removing people and undo. After each, every box and total matched separate arithmetic, pins and records
  held, and brute force agreed that each open leg was impossible, with its kilograms and longest distance.
- 40 tours of 12 pilots and 30 legs, from roomy to impossible, half of them with fills. Every load,
  reshuffle and change of reserve took under a second. I also reshuffled 123 tight tours five times each.
- Odd numbers and names ("96,5", "1.000", wide digits, invisible names, markup, namesakes), double clicks
  on Save, Remove and Unmark, and Ctrl+Z with a form open.
- Files that were cut short, empty, doubled or nested, or had a fill that was too small, too heavy or more
  than the tanks. All were refused. Undo brought the tour back after a file, the sample and a new tour.
- Two tabs at once, full storage, a damaged save, and PDFs of the sheet and of cards with long names or 30 legs.

### For the owner to decide

Each of these does what README.md says, but could hurt someone. The worst is first.

1. **A fuel stop's distances aren't checked, so a typo gives too little fuel with no warning.** On the
   sample, add a stop to leg 7 (268 nm), and enter 13 and 134 in place of 134 and 134. It's saved, and
   Pipit is given "19 L with reserve" for a hop that needs 47 L, and burns 31. A stop can't make a route
   shorter. Should two distances that add up to less than the leg get a warning?
2. **Marking one leg can change the crews of another that's been flown but not yet marked.** Say that she
   enters both of the sample's Monday legs in the evening, and marks leg 1 with Heron at 55 min. The page
   says "5 legs have new crews", and on leg 2, Kestrel passes from Elspeth to Bernard. Unless she spots
   that in the form, marking leg 2 gives Bernard the 79 min that Elspeth flew. Pinning leg 2's crews first
   avoids it, but nothing tells her to. Should it, or should she be able to mark several legs at once?
3. **A leg that needs more than the fill is left open, which the ticket didn't settle.** With a fill of 60
   for Heron, six of the sample's nine legs are open. That's safe, but an open leg can't be marked as flown.
   If the club tops up for one long leg, she has to raise the fill, mark the leg and lower it again, and
   each step may change other legs' crews. Is that wanted?
4. **A save that can't be read is easy to lose sight of.** With the saved text cut short, the page shows the
   sample and a warning. The warning goes at her first change, and the page can't get the old tour back.
   The owner has accepted the storage as it is, with a file as the backup.

### Smaller things

- On one tight tour of the largest size, five reshuffles left gaps of 6 to 22 min. The page gives the gap
  each time, and a reshuffle can be undone. On the other 122, deals differed less, by README.md's measure.
- At 375 by 667, the message from saving one aircraft covers Save in the next one's form for about 5 seconds.
- With names as long as "Wolverhampton Halfpenny Green", a card's minutes, fuel and load need a sideways
  scroll in a window 1,300 pixels wide. They fit on a phone and on paper.

## 2027-01-08, a second look (be643c6)

**One small bug was found.** I read the page's code again, and tried what the review above left out. It was
all on the built page, in Chromium only, with touch and slow phones emulated:

- Moving legs by mouse and by keyboard, editing sorted lists, and swaps by drag, tap and keyboard. Undo and
  redo in the middle of a move, and a reserve that's typed but not entered before the next step.
- Saves and files made by three earlier builds, which opened with the same crews and figures. Files with a
  byte order mark, huge ids or a fill that isn't a whole number. Names with quotes, emoji, Hebrew or a NUL.
- Blocked storage, and coming back to the page after another tab had changed the tour.
- 15 tours that were built so that equal shares exist, with up to 12 pilots and 30 legs. In three deals of
  each, the gap was at most 3 min. Loads that fit to the kilogram were seated, in about a second.
- Windows down to 320 by 256, high contrast, and the print layout in dark mode.

### Bug

1. **On a phone, a double tap on Remove also removes the next pilot or leg.**
   - *Input:* a touch screen 390 by 800, with Chromium's CPU slowed 2 times. On the sample, open Pilots, and
     tap Carys's Remove twice, about 170 ms apart.
   - *Right answer:* only Carys goes, as with a mouse's double click at the same speed. The second tap comes
     before the list is redrawn, so Carys is the only one that she chose.
   - *What it did:* "Removed Carys", and then "Removed Dev". On Legs, a double tap on leg 2 removed legs 2
     and 3. The second pilot's pinned crews go too. Both messages show and two undos mend it, but one
     undo leaves Carys out, and a reload makes the loss final.
   - *How often:* 20 tries of 20 with the CPU slowed 2 or 4 times, and 2 of 10 at full speed. In those 30,
     it happened just when the first removal took over half a second. With a mouse, it never did in 30.

### For the owner to decide

These are in addition to the four above. The worst is first.

1. **A pilot's printed card leaves out some of the warnings about fuel.** It says "still air" and gives the
   reserve. Only the page's footer says that nothing is added for taxi or climb, and that fuel is weighed as
   avgas, and that isn't printed with a card. With jet fuel at 0.80 kg a liter, a fill of 110 L is about
   9 kg heavier than the card allows for. Should the card say so too?
2. **Someone who sits out a day comes back with no minutes.** The only way to miss a leg is to be removed
   and added again. On the sample, mark legs 1 to 3, remove Fergus, mark legs 4 and 5, and add him back.
   He's given every leg that's left to fly, for 335 min in all, while the others have 131 to 202. The chart
   lists him twice, and gives the gap as 71 min. Should a pilot be able to rejoin?
3. **Unmarking a leg may deal it new crews, so the record can't just be entered again.** On the sample, mark
   leg 1 with Heron at 55 min, and unmark it. Its pilots change from Fergus, Hiro and Dev to Greta, Hiro
   and Elspeth. Unmarking is the only way to mend one wrong seat, so she has to rebuild all three crews
   from memory. It doesn't ask first, and can't be undone after a reload. Should the leg keep its crews?
4. **A tab left open from before an update can erase a standard fill, with no message.** Give Heron a fill of
   110, and reshuffle in a tab that still runs the page from before fills (8f28a24). The newer tab goes back
   to "57 L with reserve" on leg 1, and so promises 38 kg that isn't there. Is it enough to reload every
   tab after an update?

### Smaller things

- With a swap being tried, typing a new reserve and then pressing "Make the swap" sets the reserve and
  drops the swap. The message names only the reserve.
- At 568 by 260, as on a small phone on its side, the toolbar covers the lines of a swap that say who gains.
- In high contrast, the load bars vanish, and a chosen passenger's name is white on pale blue.
