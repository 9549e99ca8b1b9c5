// Putting wrong entries right. The review finds the corrections, since only it sees the solution.
import ./grid { Digit, Square }
import ./puzzle { Puzzle }

pub data Correction { square: Square, from: Digit, to: Digit }

pub fn corrected(puzzle: Puzzle, corrections: [Correction]) -> Puzzle {
  var changed = copy puzzle
  for correction in corrections { changed.cells[correction.square] = :entry(correction.to) }
  changed
}
