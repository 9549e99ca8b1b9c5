import ./drawn { Kind, draw }
import ./helpers { at, puzzle_of }
import ./puzzles
import ./review { review }

const easy = puzzles.singles_only

test "wrong entries are corrected in reading order, and a right one is left alone" {
  puzzle = puzzle_of("+3+925+1{easy.clues[5..]}")
  corrections = review(puzzle).corrections
  expect corrections == [
    Correction { square: at("A1"), from: 3, to: 1 },
    Correction { square: at("E1"), from: 1, to: 7 },
  ]

  expect corrected(puzzle, corrections) == puzzle_of("+1+925+7{easy.clues[5..]}")
}

test "a drawn puzzle's entries all end up right, unless it has several solutions" (
  seed: u64,
  kind: Kind,
  entries: List<(Square, Digit)>,
) {
  set_time_limit(120s)
  drawn = draw(seed, kind)
  var puzzle = drawn.puzzle(), right = drawn.puzzle()
  for (square, digit) in entries {
    if puzzle.cells[square] is not :blank { continue }
    puzzle.cells[square] = :entry(digit)
    right.cells[square] = :entry(drawn.solution.digits[square])
  }

  expect corrected(puzzle, review(puzzle).corrections)
    == if kind == :ambiguous { puzzle } else { right }
}
