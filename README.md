# Sudoku Reasoning Replay

A web page that solves a sudoku one human deduction at a time, and can trim the explanation to just
the steps that one square needs. It has no server. It's written in Stet, whose pages are
experimental, and it has only been tried in Chromium.

- **Type it in.** Copy the clues, and then your own entries. The page says if the clues don't have
  exactly one solution, or if an entry is wrong. You can also paste a puzzle, open an example or
  share a link.
- **One square.** Each empty square says how many steps away it is. Choose one to replay only those
  steps, and the rest of the puzzle stays unsolved.
- **Whole puzzle.** Go forward and back with the buttons, the arrow keys or the timeline. Each step
  lights up its evidence, and you can try out each way that a pattern could turn out.

The techniques, from the easiest, are naked single, hidden single, pointing, claiming, naked pair,
hidden pair, naked triple, hidden triple, X-wing, Y-wing and swordfish.

    stet run --watch    # serves the page, and prints its address
    stet test           # needs Node 22.15 or later, and Chromium for a few tests
    stet prove
    stet release        # writes the site to site/dist

## One square's replay

Here a single is a naked or a hidden single.

- As soon as a single can fill the chosen square, that's the next step, and the last.
- No step is spare. Leave one out, and some later step no longer follows where it stands, even by
  another single for the same square.
- A square that three singles or fewer can fill takes the fewest possible. **A longer replay needn't
  be the shortest.** It starts from the steps that the square depends on in the whole replay, keeps
  their order, and drops the spare ones. Other steps, or another order, may be shorter.
- It uses nothing harder than a single if singles alone can reach the square.
- Singles may come in any order, and one is called hidden only if its square still has several
  candidates. Such a step doesn't say that naked singles found nothing.
- Anything harder is a step of the whole replay, with the same candidates in its pattern. It names
  the step of the whole replay at which every easier technique found nothing.

## Where the brief was open

- **What if an entry is wrong?** Reasoning from it would cross out true digits. So a trial-and-error
  search checks the entries, and wrong ones are named and left out. The page calls that a search,
  and never shows its solution.
- **What if the clues are wrong?** There's no replay if they clash, number fewer than 17, have no
  solution, or can't be settled in 50,000 trials. If they have several solutions, there's a
  warning, and a replay from the clues alone.

The browser keeps one puzzle, which its tabs share. Opening another replaces it. Undo brings it
back, until the page is reloaded or another tab changes the puzzle.

## The rules that it keeps

The proofs are about site/src/rules, and cover calls that return. Nothing proves that a call ends,
or that it doesn't panic.

**No deduction removes a digit of the solution.** This is proved for every board of a whole or a
trimmed replay, for any clues and any entries, right or wrong. It's only tested that a good puzzle
gets a replay, that its clues and right entries are all used, and that the wrong entries are named.

**A harder technique is used only when every easier one finds nothing.** This is proved for each
step of the whole replay. So is that a square with one candidate is never passed over. That the
other ten techniques find all that they should, and nothing else, is only tested, against a
separate textbook version on every board of five solves.

**It never guesses.** It's proved that every digit on a replay's boards was typed or was placed by a
step, that each step is forced by the marks that were gone before it, and that the whole replay
stops only when no technique finds anything. That the page then says so is tested.

**A square's replay stands by itself.** It's proved to start where the whole replay does, to have
each step's evidence on its own boards, and to end by filling the chosen square. Each single places
a digit that the whole replay places, and is called hidden only if its square could hold another.
Each harder step is one of the whole replay's, and a replay that has one keeps that replay's order.
There's one for every square that the whole replay fills.

**A square's replay gives away no more than it needs.** It's proved that no single could place the
square's digit before the last step, and that the later steps don't follow if any one is left out.
The second proof shares the code's own test of whether steps follow, so both are also tested against
a textbook version, on every square of drawn puzzles. It's proved to use only singles if the whole
replay gets to the square by singles. That the whole replay does so whenever singles can is only
tested. So is that up to three singles are the fewest possible, and that a replay is never longer
than the square's steps in the whole one.

The wording, the drawing, the counts of steps, the controls, saving and links are only tested.

## The code

| In site/src | What it has |
|-|-|
| rules/ | Sudoku, the techniques, replays and trimming. Start at deduction.stet, which has the one argument that all the techniques share |
| explain/ | Plain functions that turn a step into words and a picture |
| state/ | The saved puzzle, the place in the replay, and the keys |
| views/ | Markup and styles |

The page uses Stet's look, icons, tabs, menus, dialogs, toasts, tooltips, shortcuts and extra/undo.
It leaves extra/data_table, whose grid is for records to sort and filter. A sudoku is a fixed
drawing, with pencil marks and lines over it.
