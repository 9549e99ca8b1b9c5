# Reviews

## 2027-01-08, at 2decf76

**No bug found.** Five things that could hurt a user are left for the owner to decide, below.

### What was tried

All of it was on the built page, in Chromium.

- 669 drawn puzzles, 111 of them with several solutions, against a separate solver. In the whole
  replay and in up to three squares' replays, each step's words, digits, pencil marks and ways to
  try were read off the page and checked. All fourteen techniques came up. The counts matched the
  replays, and on 45 puzzles every square within three singles took the fewest.
- Correcting and then Undo, on 269 of those puzzles, and with 64 wrong entries at 320 px. Double
  clicks and double taps on the button, on all three tabs, never changed the puzzle twice.
- Two browser tabs, one of them frozen, playing a replay or brought back by Back. Storage that's
  full or blocked. Links that are cut short or escaped, and pasted grids in seven forms.
- Speed. No drawn puzzle took over 0.4 s to open or count. The slowest key took 1.6 s, on a grid
  that the search gives up on.

### For the owner to decide, worst first

1. **Old copies of two puzzles can push a third out of Open.** Open puzzles A, B and C by their
   links. Then go back and forth between B and C under Open, typing one entry each time. On the
   ninth switch A is gone for good, with no warning, though there have only been three puzzles.
   Every copy counts as one of the ten. Should a reopened puzzle replace its old copy?
2. **A square's replay can give away most of the puzzle when a few steps would do.** In
   `.6..432..13.7..9......9..63....8....6....2...9..1...753.....49......4..8...8.....`, the page
   says "B8 needs 36 steps", and fills in 35 other squares. Five singles reach it: F6 = 6, E6 = 3,
   D8 = 3, C1 = 9 and B8 = 9. In "Gentle: singles only", C5 takes 9 steps where four would do:
   F7 = 1, A7 = 5, C3 = 5 and C5 = 9. README.md allows this, but the page doesn't mention it, and
   SPEC.md asks for "just the steps that one square needs".
3. **After a mistyped clue, "Correct it" can replace a right entry.** In "Gentle: singles only",
   type the clue in H2 as 3 in place of 1, and enter 1 in A1, which is right on paper. The page says
   "Your entry in A1 is wrong", and then "Corrected A1 from 1 to 3." Thirteen one-digit slips in
   that puzzle's clues leave just one solution, so the page can't know. Should the notice suggest
   checking the clues before the corrections are copied onto paper?
4. **Looking at the oldest earlier puzzle, and then pressing Undo, loses it.** With ten under Open,
   choose the last, press Undo and reload. Open lists nine, and that one is gone. Until the reload
   or the next change, Redo still brings it back.
5. **With storage full, "New puzzle" loses the puzzle that had been saved.** Open a puzzle, enter a
   digit, fill the site's storage, press "New puzzle" and reload. The grid is blank, and Open has no
   earlier puzzle. The page does say "Your changes couldn't be saved on this device", but beside
   "To get your last puzzle back, choose it under “Open”."
