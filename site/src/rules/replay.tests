import ./grid { Mark }
import ./helpers { grid_of }
import ./puzzles

test "an easy puzzle is solved with one step for each blank" {
  replay = solve(Board(grid_of(puzzles.singles_only.clues)))
  expect replay.steps.size == 47
  expect replay.end().digits == grid_of(puzzles.singles_only.solution)
}

test "every board of a replay still has the solution's digits" {
  for puzzle in puzzles.all {
    solution = grid_of(puzzle.solution)
    for board in solve(Board(grid_of(puzzle.clues))).boards {
      for square in 0..81 {
        expect board.has(Mark { square, digit: solution[square] else panic("it's full") })
      }
    }
  }
}

test "a board with nothing to deduce has no steps" {
  expect solve(Board(grid_of(each("", puzzles.too_hard.solution)))).steps.is_empty()
}

test "hard puzzles are solved" {
  puzzle = each(puzzles.with_triples, puzzles.with_wings, puzzles.with_swordfish, puzzles.extreme)
  expect solve(Board(grid_of(puzzle.clues))).end().digits == grid_of(puzzle.solution)
}

test "when the techniques run out, the rest stays empty" {
  replay = solve(Board(grid_of(puzzles.too_hard.clues)))
  expect replay.end().digits.count(digit => digit is none) == 40
}
