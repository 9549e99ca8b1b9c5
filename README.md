# Sudoku Reasoning Replay

This web page is for someone who is stuck on a newspaper sudoku. You type in the clues and your own
entries, and it solves the puzzle one human deduction at a time, with the evidence lit up. It can
also explain just one square, and leave the rest to you. It never guesses.

## Running it

You need Stet, and Node 22.15 or later. This serves the page, and prints its address:

    stet run --watch

To publish it, run `stet release`, which writes the site to site/dist. The page does all its work in
the browser, but those files need a web server, and have to be at the top of its address. They won't
work from a subfolder, or if you open index.html from the disk.

Stet's pages are experimental, and this one has only been tried in Chromium.

## An example

A first visit shows a half-done puzzle. Click "One square", and each empty square says how many
steps away it is. Click H5, and the page says "H5 needs 3 steps". Press "Next" to see each of them:

1. Cross out 4 in D2 and E2
2. E5 is 4
3. H5 is 1

"Whole puzzle" replays all 37 steps. You can go forward and back with the buttons, the arrow keys or
the timeline, and try out each way that a pattern could turn out.

For a puzzle of your own, press "New puzzle" and type it in. Or choose "Open" and "Paste a puzzle…",
paste one like this, and press "Open it". A dot is a blank, and a plus comes before your own entry.

    +2 . 2  5 . 4  6 . .
     . 4 6  . . .  . 1 .
     . 8 .  . 1 3  2 4 .
     4 . 7  . 9 .  . . .
     8 . .  4 . 6  . . 1
     . . .  . 3 .  9 . 4
     . 2 3  7 4 .  . 9 .
     . 7 .  . . .  1 5 .
     . . 8  3 . 9  4 . .

The page says "Your entry in A1 is wrong". Press "Correct it", and it says "Corrected A1 from 2 to
1." You can then share the puzzle and your entries with "Copy link".

## Limits

- A square's replay needn't be the shortest. One takes 36 steps where five would do.
- If a mistyped clue still leaves one solution, the page can't tell. It may then call a right entry
  wrong, and replace it.
- A puzzle that Undo takes off the grid isn't kept under Open. So you lose the oldest of ten earlier
  puzzles if you open it, press Undo and reload.
- If the browser's storage is full, "New puzzle" loses the puzzle that was saved.
- On a short phone, a notice covers part of the keypad for a few seconds.
- Undo is only on "Type it in".

## The rules

Each rule is listed as **proved**, for every input, or as **only tested**. The proofs cover the
reasoning, and stop before the screen. The wording, the controls, saving, links and the drawing are
only tested, except where a rule below says otherwise. "The solution" always means the solution to
the clues as they were typed.

### Checking what was typed

Reasoning from a wrong entry would cross out true digits. So the page first checks the puzzle by
trial and error, which it calls a search.

**Proved**

- Clues that are found to clash, to number fewer than 17, or to have no, one or several solutions
  really do. There's only a replay if they're found to have one solution or several.
- Seventeen or more clues that have a solution get a replay, unless the search gives up.
- With one solution, the entries that are called wrong are exactly the wrong ones, and the replay
  starts from every clue and every right entry. With several, it starts from just the clues. Its
  first pencil marks are exactly those that no digit blocks.
- The search only gives a verdict, which names squares and has no digits. So no digit of its
  solution is kept or shown. The compiler checks that nothing else can reach the search.
- Reading a pasted puzzle never crashes.

**Only tested**

- The search gives up after 50,000 trials. No good puzzle in the tests needs that many, and some of
  those are famously hard.
- Clues that clash, or number fewer than 17, are turned away before any search.
- The page says what was found, and warns if there are several solutions.
- A pasted puzzle is read correctly.

That a grid which the search has filled obeys the rule of sudoku is checked every time, as the page
runs.

### The reasoning

The techniques, from the easiest, are naked single, hidden single, pointing, claiming, naked pair,
hidden pair, naked triple, hidden triple, X-wing, Y-wing, swordfish, X-chain, XY-chain and mixed
chain. Help says what each one means.

**Proved**

- No deduction removes a digit of the solution, in any replay, whether the entries are right or
  wrong.
- No digit is a guess. Each one on a replay's board is a clue or an entry, or was placed by a step,
  and each step is forced by the pencil marks on the board before it.
- The whole replay uses a harder technique only when every easier one finds nothing, and stops only
  when none finds anything. Each of its steps does only what its named technique allows, and leaves
  no mark that a digit blocks.
- The picture before or after a replay has exactly its board's pencil marks.
- Checking a puzzle, solving it, trimming a replay and counting steps all end, and don't crash
  unless they run out of stack or memory. Nothing proves how long they take.

**Only tested**

- The techniques are ranked as they're listed above.
- When they run out, the page says so.

### Chains

An *either-or* is a square's only two candidates, or a digit's only two places in a row, a column or
a box. Two marks *clash* if they're different digits in one square, or the same digit in squares
that see each other. A *chain* is two to five either-ors in order, where the second mark of each
clashes with the first of the next, so at least one of its two ends is true. An X-chain's marks are
all one digit, an XY-chain's either-ors are all squares, and any other chain is mixed.

**Proved**

- In any replay, a chain's either-ors and clashes are on the board before it, and the square, row,
  column or box behind each either-or has just those two marks.
- It crosses out exactly the marks that clash with both ends.
- In the whole replay, it's of the kind that it's called, and no shorter chain of that kind would
  cross anything out.

**Only tested**

- The words give each either-or a numbered line. If both a box and a row or column make it one, they
  name the box.
- On the grid, an either-or is a solid line and a clash is a dashed one. No row, column or box is
  outlined, since that would hide the lines.
- There are two ways to try out: the first mark is true, or it isn't and each second mark is. While
  one is being tried, its sketched digits take the place of the lines.
- Chains only add to the end of a replay. A square that's reached before the first one has the
  replay that it would have without them.

### One square's replay

This skips what the square doesn't need, so its board may have an easier step elsewhere. Here a
single is a naked or a hidden one, and singles may come in any order.

**Proved**

- Every square that the whole replay fills has one. It starts where the whole replay does, and ends
  by filling that square as soon as a single can.
- No step is spare. If one is left out, some later step no longer follows where it stands, even by
  another single for the same square.
- If singles alone can reach the square, it has only singles. If three or fewer can, it takes the
  fewest.
- Each single places a digit that the whole replay places, and is called hidden only if its square
  could hold another. Anything harder is a step of the whole replay, and a replay that has such a
  step keeps the whole replay's order.
- Just the squares that have a replay get a count, which is that replay's length. The nearest come
  first.

**Only tested**

- Beyond three singles, it takes the steps that the square depends on in the whole replay, and drops
  the spare ones. So it's never longer than those.
- Outside chains, every candidate that a step mentions is still on its board. So a harder step's
  pattern has the same candidates as in the whole replay.
- A hidden single doesn't say that naked singles found nothing. A harder step names the step of the
  whole replay at which every easier technique did.

### Correcting wrong entries

A wrong entry is *within reach* if the whole replay fills its square.

**Proved**

- Correcting changes exactly the wrong entries that are within reach, and nothing unless the clues
  have one solution. Each becomes an entry with the digit that a step placed there, which is the
  solution's.
- The corrections are in reading order, each with the digit that was typed and the one that belongs.

**Only tested**

- On every tab, the notice that names wrong entries offers "Correct it" or "Correct them", by how
  many are within reach. With none there's no button, and no other notice has one. It says which
  entries are out of reach, and that the page doesn't guess them.
- The new digits are entries whichever pen is in use. The replays start over, on the same tab.
- Every tab lists what changed, until the puzzle next changes or the page is reloaded. Undo, Redo
  and a change in another browser tab all count, so Redo brings back the digits without the list.
- It's one change for Undo and Redo, and one Undo brings back exactly what was typed. Like any
  typing, it adds no earlier puzzle.

### Saving, and Open

The browser keeps one current puzzle, which its tabs share. Opening another replaces it, and Open
keeps the ones that were replaced. One of those is *outdated* if a later one, which may be the
newcomer, has the same clues.

**Proved**, of adding a puzzle to ten or fewer

- The newcomer goes first, and at most ten are kept.
- Only an outdated puzzle or the oldest of ten can be pushed out. While any is outdated, only an
  outdated one can, so a puzzle's latest copy stays.

**Only tested**

- When an eleventh comes, just one goes. That's the oldest outdated one, if there is any. The clues
  that decide this are read correctly from what was saved.
- Each way of opening a puzzle keeps the last one, unless that's blank or an untouched example.
- Open leaves out the puzzle that's on the grid, and shows it again once the grid has changed.
- Undo lasts until the page is reloaded, or another browser tab changes the puzzle.

### Keys

Help lists the keys of each screen. These rules are all **only tested**.

- On "Type it in", Space moves the cursor on as "Skip" does, with either pen and whatever was
  clicked last, if anything. It skips nothing while a menu or a dialog is open, or on the other two
  tabs.
- If a button or a tab was reached by keyboard and still has the focus, Space presses that instead.
  When a menu or a dialog hands the focus back to its button, that only counts if nothing was
  clicked along the way. Coming back from another window changes nothing.
- A click on a tab hands the keys to the grid, even if that tab was already chosen. The arrows move
  between tabs that were reached by keyboard.
- Straight after a digit, a zero or a dot is typed with "Clues", Backspace or "Erase" goes back to
  that square and blanks it. That ends once the cursor is moved, a pen is chosen, the tab changes or
  the puzzle does. They then blank the cursor's square, or with "Clues", the one before it if that's
  blank already. Delete never goes back.

### High contrast

These rules are **only tested**, with the light and dark forced colors that Chromium emulates.

- The grid, the legend and the timeline are drawn in the reader's own colors, and shapes tell apart
  what hues otherwise do. Each thing in the legend looks different from the rest, and as it does on
  the grid.
- A deduced digit is underlined, the square that a step fills is inverted, and the timeline's steps
  that are still to come are hollow.

## Working on it

    stet test            # A few of the tests need Chromium.
    stet test --scripts  # This also runs test/, which reads the page's pixels with forced colors.
    stet prove

| In site/src | What it has |
|-|-|
| rules/ | Sudoku, the techniques and replays. review.stet takes a typed puzzle to all that the page knows of it, and deduction.stet has the one argument that the techniques share |
| rules/patterns/ | Where each family of techniques looks on a board. Chains are searched for in rules/chains.stet |
| rules/trim/ | How rules/trim.stet chooses the steps of one square's replay |
| rules/proofs/ | Lemmas, which the rest can be read without |
| explain/ | Plain functions that turn a step into words and a picture |
| state/ | The saved puzzle, the place in the replay, links, the keys and the focus |
| views/ | Markup, styles, and the geometry of the lines on the grid |

The proofs rest on two files that a reader has to agree with. rules/grid.stet has the rule of sudoku
and what a clash is, and rules/definitions.stet has what each technique means.

Tests sit beside the code that they test, and share page_helpers.tests and rules/helpers.tests. They
compare the techniques with a separate version in rules/textbook.tests, on known puzzles and on
*drawn* ones, which rules/drawn.tests makes at random. Keep such a model or a spec function apart
from the code that it checks, however alike they look.

The page uses Stet's look, icons, tabs, menus, dialogs, toasts, tooltips, shortcuts and extra/undo.
It leaves extra/data_table, whose grid is for records to sort and filter. A sudoku is a fixed
drawing, with pencil marks and lines over it.
