# Sudoku Reasoning Replay

A web page that solves a sudoku one human deduction at a time, and can trim the explanation to just
the steps that one square needs. It has no server. It's written in Stet, whose pages are
experimental, and it has only been tried in Chromium.

- **Type it in.** Copy the clues, and then your own entries. The page says if the clues don't have
  exactly one solution, or if an entry is wrong, and one press corrects the wrong entries that its
  techniques can reach. You can also paste a puzzle, open an example or an earlier puzzle, or share
  a link.
- **One square.** Each empty square says how many steps away it is. Choose one to replay only those
  steps, and the rest of the puzzle stays unsolved.
- **Whole puzzle.** Go forward and back with the buttons, the arrow keys or the timeline. Each step
  lights up its evidence, and you can try out each way that a pattern could turn out.

The techniques, from the easiest, are naked single, hidden single, pointing, claiming, naked pair,
hidden pair, naked triple, hidden triple, X-wing, Y-wing, swordfish, X-chain, XY-chain and mixed
chain.

    stet run --watch    # serves the page, and prints its address
    stet test           # needs Node 22.15 or later, and Chromium for a few tests
    stet test --scripts # also reads the page's pixels with forced colors
    stet prove
    stet release        # writes the site to site/dist

## Keys

Help lists the keys of each screen.

- On "Type it in", whenever a typed digit would go to the grid, Space moves the cursor on as "Skip"
  does. That holds with either pen, whatever was clicked last, and if nothing has been clicked yet.
- The one exception is a button or a tab that was reached by keyboard, while it still has the focus.
  Space presses that, and never both presses a button and skips a blank. When a menu or a dialog
  hands the focus back to its button, that only counts if nothing was clicked along the way. Coming
  back from another window changes nothing.
- Space skips nothing while a menu or a dialog is open, or on the other two tabs.
- A click on a tab hands the keys to the grid, even if that tab was already chosen. The arrows move
  between tabs that were reached by keyboard.
- Straight after a digit, a zero or a dot is typed with "Clues", Backspace or "Erase" goes back to
  that square and blanks it. That ends once the cursor is moved, a pen is chosen, the tab changes or
  the puzzle does. They then blank the cursor's square, or with "Clues", the one before it if that's
  blank already. Delete never goes back.

## Correcting wrong entries

A wrong entry is *within reach* if the whole replay fills its square. The notice that names wrong
entries has a button on every tab, "Correct it" or "Correct them", by how many are within reach.
With none there's no button, and no other notice has one.

- It replaces each wrong entry that's within reach with the digit that the whole replay puts there.
  It never writes a wrong digit, and changes no other square.
- The others stay as they were typed, named as wrong and left out. The notice says which are out of
  reach, and that the page doesn't guess them.
- The new digits are entries like any that were typed, whichever pen is in use. The replays start
  over from them, on the same tab.
- The page lists what changed, in reading order and on every tab, until the puzzle next changes or
  the page is reloaded. Undo, Redo and a change in another browser tab all count, so Redo brings
  back the digits without the list.
- It's one change for Undo and Redo, and one Undo brings back exactly what was typed.
- It adds no earlier puzzle. Open leaves out the puzzle that's on the grid, so one that was already
  kept there shows again once it's been corrected, as it does after any typing.

## High contrast

With forced colors, light or dark, the grid, the legend and the timeline are drawn in the reader's
own colors, and shapes tell apart what hues otherwise do. Each thing in the legend looks different
from the rest, and as it does on the grid. A deduced digit is underlined, and the square that a step
fills is inverted. On the timeline, the steps that are still to come are hollow.

This is only tested, by the scripts in test/, with the two palettes that Chromium emulates.

## Chains

An *either-or* is a square's only two candidates, or a digit's only two places in a row, a column or
a box. Two marks *clash* if they're different digits in one square, or the same digit in squares
that see each other. A *chain* is two to five either-ors in order, where the second mark of each
clashes with the first of the next, so at least one of its two ends is true.

- An X-chain's marks are all one digit, and an XY-chain's either-ors are all squares. Any other
  chain is mixed.
- A chain is used only when every easier technique, and every shorter chain of its kind, finds
  nothing. The page runs out only when no chain of up to five would cross anything out.
- Its step crosses out every mark that clashes with both ends, and no other. Its either-ors are all
  on the board that's shown, in a square's replay too.
- The words give each either-or a numbered line. If both a box and a row or column make it one, they
  name the box. On the grid an either-or is a solid line, and a clash is a dashed one. The houses
  aren't outlined, since they would hide the lines.
- There are two ways to try out: the first mark is true, or it isn't and each second mark is. While
  one is being tried, its sketched digits take the place of the chain's lines.
- Chains only add to the end of a replay. A square that's reached without them keeps its replay.

## One square's replay

Here a single is a naked or a hidden single.

- As soon as a single can fill the chosen square, that's the next step, and the last.
- No step is spare. Leave one out, and some later step no longer follows where it stands, even by
  another single for the same square.
- A square that three singles or fewer can fill takes the fewest possible. **A longer replay needn't
  be the shortest.** It starts from the steps that the square depends on in the whole replay, keeps
  their order, and drops the spare ones. Other steps, or another order, may be shorter.
- It uses nothing harder than a single if singles alone can reach the square.
- Singles may come in any order, and one is called hidden only if its square still has several
  candidates. Such a step doesn't say that naked singles found nothing.
- Anything harder is a step of the whole replay, with the same candidates in its pattern. It names
  the step of the whole replay at which every easier technique found nothing.

## Where the brief was open

- **What if an entry is wrong?** Reasoning from it would cross out true digits. So a trial-and-error
  search checks the entries, and wrong ones are named and left out. The page calls that a search.
  It only checks what was typed, and no digit of its solution is kept or shown.
- **What if the clues are wrong?** There's no replay if they clash, number fewer than 17, have no
  solution, or can't be settled in 50,000 trials. If they have several solutions, there's a
  warning, and a replay from the clues alone.

The browser keeps one current puzzle, which its tabs share. Opening another replaces it, and ten
that were replaced are kept under Open, apart from blank grids and untouched examples. When an
eleventh comes, the one to go is the oldest that has a later one with the same clues, and the
newcomer counts as later. Only if there's none does the oldest of all go. Undo lasts until the page
is reloaded or another tab changes the puzzle.

## The rules that it keeps

The proofs cover the reasoning, and stop before the screen. The wording, the controls, saving, links
and reading a pasted puzzle correctly are only tested. So is the drawing, except that the picture
before or after a replay is proved to have exactly its board's pencil marks.

"The solution" always means the solution to the clues as they were typed. If a mistyped clue still
leaves one solution, the page can't tell, and may call a right entry wrong and replace it.

The proofs rest on two statements that a reader has to agree with: the rule of sudoku and what a
clash is in rules/grid.stet, and what each technique means in rules/definitions.stet. The tests have
a separate textbook version of the techniques. They also use *drawn* puzzles, which are made from a
random solution, and have no clue to spare, some extra clues or too few.

**No deduction removes a digit of the solution.** This is proved for every board of the whole replay
and of a square's replay, for any clues and any entries, right or wrong.

**What it finds about a typed puzzle is true.** It's proved that clues which are found to clash, to
be too few, or to have no, one or several solutions really do. With one solution, the entries that
are called wrong are exactly the wrong ones, and the replay starts from every clue and every right
entry. With several, it starts from just the clues. Its first pencil marks are exactly those that no
digit blocks. Seventeen or more clues that have a solution get a replay, unless the search gives up.
That the search doesn't give up on a good puzzle is only tested, on drawn ones and on rearrangements
of famously hard ones. That a grid which the search has filled obeys the rule of sudoku is checked
every time, as the page runs.

**A correction never writes a guess or a wrong digit.** It's proved that correcting changes exactly
the squares that were named as wrong and that the whole replay fills. Each becomes an entry with the
digit that a step placed there, which is the solution's. So it changes nothing unless the clues have
one solution. It's also proved that the corrections are in reading order, each with the digit that
was typed and the one that belongs. Which entries the notice calls out of reach is only tested. So
is that one Undo brings back exactly what was typed.

**A harder technique is used only when every easier one finds nothing.** This is proved for each
step of the whole replay, by the definitions of all fourteen techniques. So is that a step places or
crosses out only what its named technique allows, and leaves no mark that a digit blocks. That the
techniques are ranked as listed above is only tested. A square's replay skips what the square
doesn't need, so its board may have an easier step elsewhere.

**A chain can be checked on its board.** It's proved that a chain's either-ors and clashes are on
the board before it, in a square's replay too, and that the square or house behind each either-or
has just those two marks. It crosses out exactly the marks that clash with both ends. In the whole
replay it's of the kind that it's called, and no shorter chain of that kind crosses anything out.
Its two ways to try are only tested. So is that a square which is reached before the first chain has
the replay that it would have without chains.

**It never guesses.** The page only fills a square with a digit that it was given, or that its
techniques reached. That's proved of corrections, and of a replay's boards: every digit there is a
clue or an entry or was placed by a step, and each step is forced by the pencil marks on the board
before it. The whole replay is proved to stop only when no technique applies anywhere. That the page
then says so is only tested.

**The search only checks what was typed.** The compiler checks that the search is only reached
through the verdict on the typed puzzle, and that no technique, and nothing else that makes a
replay, can reach it. A verdict names squares and has no digits, so no digit of the search's
solution is kept or shown.

**A square's replay stands by itself.** It's proved that every square which the whole replay fills
has one, which starts where the whole replay does and ends by filling that square. Each mark that a
step needs to be gone is gone from the board before it. Each single places a digit that the whole
replay places, and is called hidden only if its square could hold another. Each harder step is one
of the whole replay's, and a replay that has one keeps that replay's order. That every candidate
which a step mentions is still on its board is proved for chains, and otherwise only tested.

**A square's replay has no spare step, but needn't be the shortest.** It's proved that no single
could fill the square before the last step, and that if any step is left out, some later one no
longer follows. If singles alone can reach the square, the replay has only singles, and if three or
fewer can, it takes the fewest. Beyond three, it can fill in far more squares than another route
would: one replay takes 36 steps where five would do. That it's never longer than the square's steps
in the whole replay is only tested.

**The counts match the replays.** It's proved that just the squares that have a replay get a count,
that it's that replay's length, and that the nearest come first.

**The reasoning always ends.** Checking a puzzle, solving it, trimming a replay and counting steps
are proved to end, and not to crash, unless they run out of stack or memory. Reading a pasted puzzle
is proved not to crash. Nothing proves how long any of them takes.

**Open never drops a puzzle's latest copy while it holds an older copy of any puzzle.** Two are
copies of one puzzle if they have the same clues. This is proved of adding one to ten or fewer
earlier puzzles. So is that the newcomer goes first, that at most ten are kept, and that only an
outdated copy or the oldest of ten can be pushed out. That just one goes, and that it's the oldest
of the outdated ones, is only tested. So are reading the clues from a saved puzzle, and that each
way of opening a puzzle adds the last one. One that Undo takes off the grid isn't added.

## The code

| In site/src | What it has |
|-|-|
| rules/ | Sudoku, the techniques, replays and trimming. Start at deduction.stet, which has the one argument that all the techniques share |
| rules/patterns/ | Where each family of techniques looks on a board. Chains are searched for in rules/chains.stet |
| rules/proofs/ | Lemmas, which the rest can be read without |
| explain/ | Plain functions that turn a step into words and a picture |
| state/ | The saved puzzle, the place in the replay, and the keys |
| views/ | Markup, styles, and the geometry of the lines on the grid |

The page uses Stet's look, icons, tabs, menus, dialogs, toasts, tooltips, shortcuts and extra/undo.
It leaves extra/data_table, whose grid is for records to sort and filter. A sudoku is a fixed
drawing, with pencil marks and lines over it.
