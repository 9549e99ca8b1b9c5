import ./helpers { grid_of }
import ./puzzles

test "a proper puzzle has its one solution" {
  for puzzle in puzzles.all {
    :one(solution) = solutions_of(grid_of(puzzle.clues)) else panic("it has one")
    expect solution.completes(grid_of(puzzle.solution))
  }
}

test "a puzzle that lacks clues has several" {
  expect solutions_of(grid_of(each("", puzzles.with_wings.clues[..60]))) == :several
}

test "a wrong clue leaves none, even if it clashes with no other" {
  expect solutions_of(grid_of("9{puzzles.singles_only.clues[1..]}")) == :zero
}

test "clues that clash have none" {
  expect solutions_of(grid_of("9{puzzles.singles_only.solution[1..]}")) == :zero
}

test "a search that runs out of trials says that it doesn't know" {
  expect solutions_of(grid_of(puzzles.too_hard.clues), trials: 20) == :unknown
}

test "famously hard puzzles take at most a tenth of the trials" {
  clues = each(
    "8..........36......7..9.2...5...7.......457.....1...3...1....68..85...1..9....4..",
    "..............3.85..1.2.......5.7.....4...1...9.......5......73..2.1........4...9",
    "1.......2.9.4...5...6...7...5.9.3.......7.......85..4.7.....6...3...9.8...2.....1",
  )
  expect solutions_of(grid_of(clues), trials: max_trials / 10) is :one(_)
}
