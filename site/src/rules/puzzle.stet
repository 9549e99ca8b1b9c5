// What someone has typed in, mistakes and all, and the same as text.
import ./grid { Digit, PartGrid, Square, all_squares, sees }

pub type Cell = blank | clue(Digit) | entry(Digit)

pub fn Cell.digit(self) -> Digit? {
  match self {
    :blank => none
    :clue(digit) | :entry(digit) => digit
  }
}

pub data Puzzle { cells: [Cell; 81] = [:blank; 81] }

pub fn Puzzle.clues(self) -> PartGrid {
  claim every square in 0..81 {
    if @cells[square] is :clue(digit) { result[square] == digit } else { result[square] is none }
  }

  var clues: PartGrid = [none; 81]
  for square in 0..81 {
    if @cells[square] is :clue(digit) { clues[square] = digit }
  }

  clues
}

pub fn Puzzle.clue_count(self) -> Int { @cells.count(cell => cell is :clue(_)) }
pub fn Puzzle.entry_count(self) -> Int { @cells.count(cell => cell is :entry(_)) }

// The clues that have the same digit as another in their row, column or box.
pub fn Puzzle.clashing_clues(self) -> List<Square> {
  claim every square in 0..81 { result.has(square) == is_repeated(@clues(), square) }

  prove every square in 0..81 { all_squares[square] == square }
  given = all_squares.filter(square => @cells[square] is :clue(_))
  given.filter(a => given.any(b => sees(a, b) and @cells[a] == @cells[b]))
}

pub spec fn is_repeated(digits: PartGrid, square: Square) -> Bool {
  digits[square] is not none
    and any other in 0..81 { sees(square, other) and digits[other] == digits[square] }
}

// One line in reading order, with a dot for a blank and a plus before each entry.
pub fn Puzzle.to_text(self) -> Text {
  @cells
    .map(cell => match cell {
      :blank => "."
      :clue(digit) => "{digit}"
      :entry(digit) => "+{digit}"
    })
    .join("")
}

pub data WrongSize { squares: Int }

// Reads that line back. It also takes the usual other blanks, and skips any spaces and borders.
pub fn parse_puzzle(text: Str) -> Puzzle {
  claim never panics

  var puzzle = Puzzle {}, squares = 0
  for i, byte in text.bytes {
    cell = cell_for(byte, is_entry: i > 0 and text[i - 1] == '+') else continue
    if squares < 81 { puzzle.cells[squares] = cell }
    squares += 1
  }

  if squares != 81 { fail WrongSize { squares } }
  puzzle
}

fn cell_for(byte: u8, is_entry: Bool = false) -> Cell? {
  if byte is '.' | '0' | '_' { return :blank }
  digit = try Digit.of(try byte.to_digit(10))
  if is_entry { :entry(digit) } else { :clue(digit) }
}
