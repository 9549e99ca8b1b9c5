# Reviews

## 2027-01-08, at 2decf76

**No bug found.** Five things that could hurt a user are left for the owner to decide, below.

### What was tried

All of it was on the built page, in Chromium.

- 669 drawn puzzles, 111 of them with several solutions, against a separate solver. In the whole
  replay and in up to three squares' replays, each step's words, digits, pencil marks and ways to
  try were read off the page and checked. All fourteen techniques came up. The counts matched the
  replays, and on 45 puzzles every square within three singles took the fewest.
- Correcting and then Undo, on 269 of those puzzles, and with 64 wrong entries at 320 px. Double
  clicks and double taps on the button, on all three tabs, never changed the puzzle twice.
- Two browser tabs, one of them frozen, playing a replay or brought back by Back. Storage that's
  full or blocked. Links that are cut short or escaped, and pasted grids in seven forms.
- Speed. No drawn puzzle took over 0.4 s to open or count. The slowest key took 1.6 s, on a grid
  that the search gives up on.

### For the owner to decide, worst first

1. **Old copies of two puzzles can push a third out of Open.** Open puzzles A, B and C by their
   links. Then go back and forth between B and C under Open, typing one entry each time. On the
   ninth switch A is gone for good, with no warning, though there have only been three puzzles.
   Every copy counts as one of the ten. Should a reopened puzzle replace its old copy?
2. **A square's replay can give away most of the puzzle when a few steps would do.** In
   `.6..432..13.7..9......9..63....8....6....2...9..1...753.....49......4..8...8.....`, the page
   says "B8 needs 36 steps", and fills in 35 other squares. Five singles reach it: F6 = 6, E6 = 3,
   D8 = 3, C1 = 9 and B8 = 9. In "Gentle: singles only", C5 takes 9 steps where four would do:
   F7 = 1, A7 = 5, C3 = 5 and C5 = 9. README.md allows this, but the page doesn't mention it, and
   SPEC.md asks for "just the steps that one square needs".
3. **After a mistyped clue, "Correct it" can replace a right entry.** In "Gentle: singles only",
   type the clue in H2 as 3 in place of 1, and enter 1 in A1, which is right on paper. The page says
   "Your entry in A1 is wrong", and then "Corrected A1 from 1 to 3." Thirteen one-digit slips in
   that puzzle's clues leave just one solution, so the page can't know. Should the notice suggest
   checking the clues before the corrections are copied onto paper?
4. **Looking at the oldest earlier puzzle, and then pressing Undo, loses it.** With ten under Open,
   choose the last, press Undo and reload. Open lists nine, and that one is gone. Until the reload
   or the next change, Redo still brings it back.
5. **With storage full, "New puzzle" loses the puzzle that had been saved.** Open a puzzle, enter a
   digit, fill the site's storage, press "New puzzle" and reload. The grid is blank, and Open has no
   earlier puzzle. The page does say "Your changes couldn't be saved on this device", but beside
   "To get your last puzzle back, choose it under “Open”."

## 2027-01-08, a second review, at 34b222e

**Two bugs found,** one in the keys and one in the drawing. Neither is in the reasoning. The five
questions above are still open, and weren't tried again.

### Bugs, worst first

1. **After a click on Erase or Undo, Space takes away a good clue, and doesn't skip a blank.**
   - Input: press "New puzzle", type 1, 2 and 3, click "Erase" with the mouse, and type Space and 4.
   - Right answer: row 1 starts `12.4`, as it does with Backspace in place of the click. The line
     under the button says "Space skips a blank", and the cursor's ring is still on the grid.
   - What it did: row 1 starts `14`. The 2 is gone with no warning, and every clue typed afterward
     lands two squares early. Copying "Gentle: singles only" with one such slip, after its first
     two clues, ends in "Some clues clash", and the rest has to be typed again.
   - A click on "Undo" does the same. After a click on the keypad's 5, Space writes a second 5.
2. **In high-contrast mode the grid has no lines, and marks aren't crossed out.**
   - Input: open the page with forced colors, which Windows' contrast themes turn on. This was seen
     with Chromium emulating `forced-colors: active`, and not on Windows itself.
   - Right answer: a grid with squares and boxes, on which a step "lights up the evidence", as
     SPEC.md says.
   - What it did: there's no line between any two squares or boxes, so "New puzzle" shows an empty
     frame with a cursor. At a first visit's "Cross out 4 in D2 and E2", those two 4s look just
     like the pattern's 4s in G2 and I2, which stay. A single's new digit looks like a clue. The
     timeline can't be seen at all, and the chosen "Clues" button is black on dark blue.

### What was tried

All of it was on the released page, in Chromium, and all but the above held.

- The lit evidence, in 1,402 replays of 355 drawn puzzles, with all fourteen techniques. For each
  single, pointing and claiming, a ringed digit or a "went earlier" mark accounts for every missing
  option, and no ringed digit is idle. Each "went earlier" mark went in a step under "Builds on".
  All 5,906 ways to try were pressed, and Back restored every picture.
- Nearly 4,000 random actions against a model of the editor. They mixed keys, the keypad, pens, Undo,
  Redo, correcting, links, earlier puzzles and reloads. A restart of the browser kept the work.
- The keys after a dialog, a menu or a button that turns itself off. Double clicks on buttons that
  give way to others. Dark mode, a phone on its side, and ten earlier puzzles on a short screen.
- Pastes that resemble a grid: with a title or a rating, twice over, from a spreadsheet, as a whole
  link, and a million digits long. Each was refused with its count of squares.
- Six famously hard or 17-clue puzzles, typed key by key. No key took 0.1 s, and the search never
  gave up.

### For the owner to decide, worst first

1. **Backspace after retyping a clue can erase its neighbor.** In "Gentle: singles only", choose
   "Clues" and C1, type 7 and press Backspace. The 7 stays, and the right clue in D1 goes, since the
   cursor has moved on to it. Should Backspace always take back the clue that was just typed?
2. **On a short phone, a notice covers the keypad just when it's needed.** At 375 × 667, with an
   entry on the grid, press "New puzzle". "To get your last puzzle back…" lies over the digits,
   Skip, Erase and Undo for about five seconds, and a tap there writes nothing. Should it go
   somewhere else?
3. **Ctrl+Z doesn't undo a correction on the two replay tabs.** Enter 2 in A1 of "Gentle: singles
   only", go to "Whole puzzle", and press "Correct it" and then Ctrl+Z. Nothing happens. Undo is
   only on "Type it in". Should it work wherever the button is?
