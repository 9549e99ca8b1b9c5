// Putting wrong entries right, with the digits that a replay has reasoned out.
import ./grid { Digit, Solution, Square, is_rising }
import ./puzzle { Puzzle }
import ./replay { Replay }

pub data Correction { square: Square, from: Digit, to: Digit }

// A wrong entry whose square no step fills gets none.
pub fn corrections_for(puzzle: Puzzle, wrong: [Square], replay: Replay) -> List<Correction> {
  claim every square: Square {
    result.any(it => it.square == square)
      == (wrong.has(square) and replay.steps.any(step => step.fills(square)))
  }

  claim every it in result {
    puzzle.cells[it.square].digit() == it.from and replay.has_reasoned_out(it.square, it.to)
  }

  claim every solution: Solution {
    if replay.start().allows(solution) {
      every it in result { it.to == solution.digits[it.square] }
    }
  }

  claim if is_rising(wrong) { is_rising(result.map(it => it.square)) }

  var found = List<Correction>()
  for i, square in wrong {
    invariant every it in found { wrong[..i].has(it.square) }

    from = puzzle.cells[square].digit() else panic("a wrong entry has a digit")
    if replay.digit_placed_in(square) is some(to) { found.push(Correction { square, from, to }) }
  }

  found
}

pub fn corrected(puzzle: Puzzle, corrections: [Correction]) -> Puzzle {
  claim every square in 0..81 {
    if corrections.any(it => it.square == square) {
      any it in corrections {
        it.square == square and result.cells[square] == :entry(it.to)
      }
    } else {
      result.cells[square] == puzzle.cells[square]
    }
  }

  var changed = copy puzzle
  for correction in corrections { changed.cells[correction.square] = :entry(correction.to) }
  changed
}
