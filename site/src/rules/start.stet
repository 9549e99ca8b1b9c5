// The board that a replay starts from. Sound reasoning from a wrong entry would cross out the
// solution's digits, so an entry is only used if it's known to be right.
import ./board { Board }
import ./grid { Digit, PartGrid, Square }
import ./puzzle { Puzzle }
import ./verdict { Verdict }

// There's none unless the clues are known to have a solution.
pub fn starting_board(puzzle: Puzzle, verdict: Verdict) -> Board? {
  match verdict {
    :ambiguous => Board(puzzle.clues())
    :proper(wrong) => Board(digits_without(puzzle, wrong))
    else => none
  }
}

fn digits_without(puzzle: Puzzle, wrong: [Square]) -> PartGrid {
  claim every square in 0..81 {
    result[square] == if wrong.has(square) { none } else { puzzle.cells[square].digit() }
  }

  var digits: PartGrid = [none; 81]
  for square in 0..81 {
    if not wrong.has(square) { digits[square] = puzzle.cells[square].digit() }
  }

  digits
}

pub spec fn trusted_digit(puzzle: Puzzle, verdict: Verdict, square: Square) -> Digit? {
  match puzzle.cells[square] {
    :clue(digit) => digit
    :entry(digit) if verdict is :proper(wrong) and not wrong.has(square) => digit
    else => none
  }
}
