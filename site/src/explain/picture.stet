// What the board shows, as plain data. The board's view only has to loop over it.
import ../rules/board { Board }
import ../rules/replay { Replay }
import ../rules/grid { Digit, House, Mark, Square, all_squares }
import ../rules/puzzle { Cell, Puzzle }
import ./names { square_name }

// Who wrote a digit.
pub table Ink | label: Str {
  clue        | "clue"
  entry       | "your entry"
  deduced     | "deduced"
  supposed    | "supposing"
}

pub data Written { digit: Digit, ink: Ink }

// A pencil mark's part in the step. One that's `erased` was crossed out by an earlier step.
pub type Role = bystander | option | chain_end | crossed_out | erased
pub data Penciled { key digit: Digit, role: Role = :bystander }

pub type Light = unlit | house | pattern | witness | answer | wrong

// How many steps it takes to fill a square.
pub type Reach = steps(Int) | beyond

pub data SquarePicture {
  key square: Square,
  written: Written? = none,
  marks: List<Penciled> = [],
  light: Light = :unlit,
  reach: Reach? = none,
}

// A line from a digit through the squares that it blocks.
pub data Beam { from: Square, to: Square }

// A line from a supposed digit to a mark that it would rule out.
pub data Link { from: Square, to: Mark }

// A line of a chain. It joins the two marks of an either-or, or two that clash.
pub type Bond = either_or | clash
pub data Strand { bond: Bond, from: Mark, to: Mark }

pub data Picture {
  squares: List<SquarePicture>,
  // The houses that the step looks at, and those that it crosses marks out of.
  searched: List<House> = [],
  cleared: List<House> = [],
  beams: List<Beam> = [],
  links: List<Link> = [],
  strands: List<Strand> = [],
}

pub fn typed_picture(puzzle: Puzzle, wrong: [Square]) -> Picture {
  Picture {
    squares: all_squares.map(square => SquarePicture {
      square,
      written: as_typed(puzzle.cells[square]),
      light: if wrong.has(square) { :wrong } else { :unlit },
    }),
  }
}

// The board and its pencil marks after some of a replay's steps.
pub fn board_picture(puzzle: Puzzle, replay: Replay, steps_done: Int) -> Picture {
  claim result.squares.size == 81
  claim every square in 0..81 {
    shows_candidates(result.squares[square], replay.boards[steps_done], square)
  }

  prove every square in 0..81 { all_squares[square] == square }
  board = replay.boards[steps_done]
  Picture {
    squares: all_squares.map(square => SquarePicture {
      square,
      written: if replay.start().is_open(square) {
        board.digits[square].map(digit => Written { digit, ink: :deduced })
      } else {
        as_typed(puzzle.cells[square])
      },
      marks: board.candidates(square).map(digit => Penciled { digit }),
    }),
  }
}

spec fn shows_candidates(shown: SquarePicture, board: Board, square: Square) -> Bool {
  shown.square == square and every digit: Digit {
    (any mark in shown.marks { mark.digit == digit }) == board.is_penciled(Mark { square, digit })
  }
}

fn as_typed(cell: Cell) -> Written? {
  match cell {
    :blank => none
    :clue(digit) => Written { digit, ink: :clue }
    :entry(digit) => Written { digit, ink: :entry }
  }
}

// What a screen reader says for the square.
pub fn SquarePicture.label(self) -> Text {
  var parts: List<Text> = [square_name(@square)]
  if @written is some(written) { parts.push("{written.ink.label} {written.digit}") }
  if @digits_with([:bystander, :option, :chain_end]) is some(digits) {
    parts.push("candidates {digits}")
  }

  if @digits_with([:chain_end]) is some(digits) { parts.push("chain ends at {digits}") }
  if @digits_with([:crossed_out]) is some(digits) { parts.push("crossing out {digits}") }
  if @light == :wrong { parts.push("wrong") }
  if @reach is some(reach) { parts.push(reach.label()) }
  parts.join(", ")
}

fn SquarePicture.digits_with(self, roles: [Role]) -> Text? {
  marks = @marks.filter(mark => roles.has(mark.role))
  if marks.is_empty() { none } else { marks.map(mark => "{mark.digit}").join(" ") }
}

pub fn Reach.label(self) -> Text {
  match self {
    :steps(count) => count.with_noun("step", "steps")
    :beyond => "out of reach"
  }
}
