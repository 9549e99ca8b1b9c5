# Sudoku Reasoning Replay

A web page that solves a sudoku one human deduction at a time, and can trim the explanation to just
the steps that one square needs. It has no server. It's written in Stet, whose pages are
experimental, and it has only been tried in Chromium.

- **Type it in.** Copy the clues, and then your own entries. The page says if the clues don't have
  exactly one solution, or if an entry is wrong. You can also paste a puzzle, open an example or
  share a link.
- **One square.** Each empty square says how many steps away it is. Choose one to replay only those
  steps, and the rest of the puzzle stays unsolved.
- **Whole puzzle.** Go forward and back with the buttons, the arrow keys or the timeline. Each step
  lights up its evidence, and you can try out each way that a pattern could turn out.

The techniques, from the easiest, are naked single, hidden single, pointing, claiming, naked pair,
hidden pair, naked triple, hidden triple, X-wing, Y-wing and swordfish.

    stet run --watch    # serves the page, and prints its address
    stet test           # needs Node 22.15 or later, and Chromium for a few tests
    stet prove
    stet release        # writes the site to site/dist

## Where the brief was open

- **What's "behind" a square?** Here it's the steps of the whole replay that the square's own step
  depends on. Another line of reasoning may be shorter. "Simplest first" is judged on the whole
  replay, since a trimmed one skips easy steps on purpose.
- **What if an entry is wrong?** Reasoning from it would cross out true digits. So a trial-and-error
  search checks the entries, and wrong ones are named and left out. The page calls that a search,
  and never shows its solution.
- **What if the clues are wrong?** There's no replay if they clash, number fewer than 17, have no
  solution, or can't be settled in 50,000 trials. If they have several solutions, there's a
  warning, and a replay from the clues alone.

The browser keeps one puzzle, which its tabs share. Opening another replaces it. Undo brings it
back, until the page is reloaded or another tab changes the puzzle.

## The rules that it keeps

The proofs are about site/src/rules, and cover calls that return. Nothing proves that a call ends,
or that it doesn't panic.

**No deduction removes a digit of the solution.** This is proved for every board of a whole or a
trimmed replay, for any clues and any entries, right or wrong. It's only tested that a good puzzle
gets a replay, that its clues and right entries are all used, and that the wrong entries are named.

**A harder technique is used only when every easier one finds nothing.** This is proved for each
step of the whole replay. So is that a square with one candidate is never passed over. That the
other ten techniques find all that they should, and nothing else, is only tested, against a
separate textbook version on every board of five solves.

**It never guesses.** It's proved that every digit on a replay's boards was typed or was placed by a
step, that each step is forced by the marks that were gone before it, and that the whole replay
stops only when no technique finds anything. That the page then says so is tested.

**A trimmed replay stands by itself.** It's proved to be some of the whole replay's steps, in order
and from the same start, to have each step's evidence on its own boards, and to end by filling the
chosen square. There's one for every square that the whole replay fills. That none of its steps
could be dropped is only tested.

The wording, the drawing, the counts of steps, the controls, saving and links are only tested.

## The code

| In site/src | What it has |
|-|-|
| rules/ | Sudoku, the techniques, replays and trimming. Start at deduction.stet, which has the one argument that all the techniques share |
| explain/ | Plain functions that turn a step into words and a picture |
| state/ | The saved puzzle, the place in the replay, and the keys |
| views/ | Markup and styles |

The page uses Stet's look, icons, tabs, menus, dialogs, toasts, tooltips, shortcuts and extra/undo.
It leaves extra/data_table, whose grid is for records to sort and filter. A sudoku is a fixed
drawing, with pencil marks and lines over it.
