// Putting wrong entries right. The review finds the corrections, since only it sees the solution.
import ./grid { Digit, Square }
import ./puzzle { Puzzle }

pub data Correction { square: Square, from: Digit, to: Digit }

pub fn corrected(puzzle: Puzzle, corrections: [Correction]) -> Puzzle {
  claim every square in 0..81 {
    if corrections.any(it => it.square == square) {
      any it in corrections {
        it.square == square and result.cells[square] == :entry(it.to)
      }
    } else {
      result.cells[square] == puzzle.cells[square]
    }
  }

  var changed = copy puzzle
  for correction in corrections { changed.cells[correction.square] = :entry(correction.to) }
  changed
}
