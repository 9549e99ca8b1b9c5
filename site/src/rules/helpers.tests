import ./board { Board }
import ./grid { Digit, EitherOr, Mark, PartGrid, Solution, Square, all_digits }
import ./puzzle { Puzzle, parse_puzzle }

// Reads digits in reading order, with a dot for a blank. Spaces are ignored, and any squares that
// are left over are blank.
pub fn grid_of(text: Str) -> PartGrid {
  var digits: PartGrid = [none; 81]
  for square, byte in text.replace(" ", "").bytes { digits[square] = Digit.of(Int(byte) - 48) }
  digits
}

// Reads a name such as "C2", which is in the third column and the second row.
pub fn at(name: Str) -> Square { (Int(name[1]) - 49) * 9 + Int(name[0]) - 65 }

pub fn mark(name: Str, digit: Digit) -> Mark { Mark { square: at(name), digit } }

// Reads a chain such as "I5:3 C5:3, C7:3 G7:3".
pub fn chain_of(text: Str) -> List<EitherOr> {
  text.split_text(", ").list().map(it => EitherOr { first: named(it[..4]), second: named(it[5..]) })
}

fn named(text: Str) -> Mark { mark(text[..2], Int(text[3]) - 48) }

pub fn pencil_marks(board: Board, name: Str) -> List<Digit> { board.candidates(at(name)) }

// Reads the start of a puzzle, whose other squares are blank.
pub fn puzzle_of(text: Str) -> Puzzle {
  squares = text.replace(" ", "").replace("+", "").size
  parse_puzzle(text + ".".repeat(81 - squares)) catch _ { panic("it has 81 squares") }
}

// Each entry goes in its square, unless a clue or an earlier entry is there.
pub fn with_entries(take puzzle: Puzzle, entries: [(Square, Digit)]) -> Puzzle {
  for (square, digit) in entries {
    if puzzle.cells[square] is :blank { puzzle.cells[square] = :entry(digit) }
  }

  puzzle
}

// The clues and entries that agree with the solution.
pub fn right_digits(puzzle: Puzzle, solution: Solution) -> PartGrid {
  var digits: PartGrid = [none; 81]
  for square, cell in puzzle.cells {
    if cell.digit() == solution.digits[square] { digits[square] = cell.digit() }
  }

  digits
}
