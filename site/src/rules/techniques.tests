import ./helpers { grid_of, mark }
import ./puzzles
import ./replay { solve }
import ./textbook

// Four 1s leave the top left box just A1 for its own.
const cornered = "......... ...1..... ......1.. .1....... ......... ......... ..1......"

test "a digit with one place in a box is a hidden single" {
  step = next_step(Board(grid_of(cornered))) else panic("there's a step")
  expect step.technique == :hidden_single and step.deduction.placed == mark("A1", 1)
}

test "a naked single comes first, wherever it is" {
  step = next_step(Board(grid_of("{cornered} ......... 23456781."))) else panic("there's a step")
  expect step.technique == :naked_single and step.deduction.placed == mark("I9", 9)
}

expect next_step(Board(grid_of(""))) is none

fn expect_as_in_textbook(board: Board) {
  for technique in Technique.all {
    deductions = technique.patterns(board).map(pattern => Deduction(board, pattern))
    found = deductions.flat_map(it => if it.placed is some(placed) {
      [placed]
    } else {
      it.crossed_out(board)
    })

    expect (technique, Set.of(found)) == (technique, Set.of(textbook.finds(technique, board)))
  }
}

test "all through a solve, each technique finds just what the textbook says" {
  set_time_limit(120s)
  puzzle = puzzles.all[each(0..5)]
  for board in solve(Board(grid_of(puzzle.clues))).boards { expect_as_in_textbook(board) }
}

test "between them, the test puzzles use every technique" {
  steps = puzzles.all.flat_map(puzzle => solve(Board(grid_of(puzzle.clues))).steps)
  expect Set.of(steps.map(step => step.technique)) == Set.of(Technique.all)
}
