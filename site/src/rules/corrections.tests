import ./board { Board }
import ./drawn { Drawn, Kind, draw }
import ./grid { all_squares }
import ./helpers { at, grid_of, puzzle_of, right_digits, with_entries }
import ./puzzles
import ./replay { solve }
import ./review { review }
import ./search { solutions_of }

const easy = puzzles.singles_only

test "wrong entries are corrected in reading order, and a right one is left alone" {
  puzzle = puzzle_of("+3+925+1{easy.clues[5..]}")
  corrections = review(puzzle).corrections
  expect corrections == [
    Correction { square: at("A1"), from: 3, to: 1 },
    Correction { square: at("E1"), from: 1, to: 7 },
  ]

  expect corrected(puzzle, corrections) == puzzle_of("+1+925+7{easy.clues[5..]}")
}

// Reasons from the clues and the right entries alone, to see which squares are within reach.
fn expect_corrected_within_reach(drawn: Drawn, entries: [(Square, Digit)]) {
  puzzle = with_entries(drawn.puzzle(), entries)
  replay = solve(Board(right_digits(puzzle, drawn.solution)))
  var wanted = copy puzzle, beyond = List<Square>()
  for square in all_squares.filter(it => puzzle.cells[it] is :entry(_)) {
    if replay.end().is_open(square) {
      beyond.push(square)
    } else {
      wanted.cells[square] = :entry(drawn.solution.digits[square])
    }
  }

  found = review(puzzle)
  expect corrected(puzzle, found.corrections) == wanted and found.out_of_reach() == beyond
}

test "a drawn puzzle's entries end up right if they're within reach, unless it has several solutions" (
  seed: u64,
  kind: Kind,
  entries: List<(Square, Digit)>,
) {
  set_time_limit(120s)
  drawn = draw(seed, kind)
  if kind == :ambiguous {
    found = review(with_entries(drawn.puzzle(), entries))
    expect found.corrections.is_empty() and found.out_of_reach().is_empty()
  } else {
    expect_corrected_within_reach(drawn, entries)
  }
}

// Few drawn puzzles are too hard for the techniques.
test "in a puzzle that's too hard, just the entries within reach end up right" (
  entries: List<(Square, Digit)>,
) {
  set_time_limit(120s)
  clues = grid_of(puzzles.too_hard.clues)
  if solutions_of(clues) is not :one(solution) { panic("it has one solution") }
  expect_corrected_within_reach(Drawn { clues, solution }, entries)
}
