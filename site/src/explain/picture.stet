// What the board shows, as plain data. The board's view only has to loop over it.
import ../rules/grid { Digit, Square, all_squares }
import ../rules/puzzle { Cell, Puzzle }
import ./names { square_name }

// Who wrote a digit.
pub table Ink | label: Str {
  clue        | "clue"
  entry       | "your entry"
  deduced     | "deduced"
}

pub data Written { digit: Digit, ink: Ink }

pub data SquarePicture { key square: Square, written: Written? = none, is_wrong: Bool = false }

pub data Picture { squares: List<SquarePicture> }

pub fn typed_picture(puzzle: Puzzle, wrong: [Square]) -> Picture {
  Picture {
    squares: all_squares.map(square => SquarePicture {
      square,
      written: as_typed(puzzle.cells[square]),
      is_wrong: wrong.has(square),
    }),
  }
}

fn as_typed(cell: Cell) -> Written? {
  match cell {
    :blank => none
    :clue(digit) => Written { digit, ink: :clue }
    :entry(digit) => Written { digit, ink: :entry }
  }
}

// What a screen reader says for the square.
pub fn SquarePicture.label(self) -> Text {
  var parts: List<Text> = [square_name(@square)]
  if @written is some(written) { parts.push("{written.ink.label} {written.digit}") }
  if @is_wrong { parts.push("wrong") }
  parts.join(", ")
}
