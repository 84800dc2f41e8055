# Reviews

## 2027-01-08, after standard fills (acf1778)

**No bug was found.** I read all the code, and tried these on the built page, in Chromium only:

- 671 random steps on the sample, among them fills, weights, reserves, pins, swaps, fuel stops, marking,
  removing people and undo. After each, every box and total matched separate arithmetic, pins and records
  held, and brute force agreed that each open leg was impossible, with its kilograms and longest distance.
- 40 tours of 12 pilots and 30 legs, from roomy to impossible, half of them with fills. Every load,
  reshuffle and change of reserve took under a second. I also reshuffled 123 tight tours five times each.
- Odd numbers and names ("96,5", "1.000", wide digits, invisible names, markup, namesakes), double clicks
  on Save, Remove and Unmark, and Ctrl+Z with a form open.
- Files that were cut short, empty, doubled or nested, or had a fill that was too small, too heavy or more
  than the tanks. All were refused. Undo brought the tour back after a file, the sample and a new tour.
- Two tabs at once, full storage, a damaged save, and PDFs of the sheet and of cards with long names or 30 legs.

### For the owner to decide

Each of these does what README.md says, but could hurt someone. The worst is first.

1. **A fuel stop's distances aren't checked, so a typo gives too little fuel with no warning.** On the
   sample, add a stop to leg 7 (268 nm), and enter 13 and 134 in place of 134 and 134. It's saved, and
   Pipit is given "19 L with reserve" for a hop that needs 47 L, and burns 31. A stop can't make a route
   shorter. Should two distances that add up to less than the leg get a warning?
2. **Marking one leg can change the crews of another that's been flown but not yet marked.** Say that she
   enters both of the sample's Monday legs in the evening, and marks leg 1 with Heron at 55 min. The page
   says "5 legs have new crews", and on leg 2, Kestrel passes from Elspeth to Bernard. Unless she spots
   that in the form, marking leg 2 gives Bernard the 79 min that Elspeth flew. Pinning leg 2's crews first
   avoids it, but nothing tells her to. Should it, or should she be able to mark several legs at once?
3. **A leg that needs more than the fill is left open, which the ticket didn't settle.** With a fill of 60
   for Heron, six of the sample's nine legs are open. That's safe, but an open leg can't be marked as flown.
   If the club tops up for one long leg, she has to raise the fill, mark the leg and lower it again, and
   each step may change other legs' crews. Is that wanted?
4. **A save that can't be read is easy to lose sight of.** With the saved text cut short, the page shows the
   sample and a warning. The warning goes at her first change, and the page can't get the old tour back.
   The owner has accepted the storage as it is, with a file as the backup.

### Smaller things

- On one tight tour of the largest size, five reshuffles left gaps of 6 to 22 min. The page gives the gap
  each time, and a reshuffle can be undone. On the other 122, deals differed less, by README.md's measure.
- At 375 by 667, the message from saving one aircraft covers Save in the next one's form for about 5 seconds.
- With names as long as "Wolverhampton Halfpenny Green", a card's minutes, fuel and load need a sideways
  scroll in a window 1,300 pixels wide. They fit on a phone and on paper.
