// The shape of a sudoku, and what it means to have solved one.

// Squares are numbered in reading order, from the top left.
pub type Square = Int where 0 <= it < 81
pub type Digit = Int where 1 <= it <= 9

// One of nine: a row, a column, a box, or a place within one of those.
pub type Ninth = Int where 0 <= it < 9

pub type PartGrid = [Digit?; 81]
pub type FullGrid = [Digit; 81]

pub type House = row(Ninth) | column(Ninth) | box(Ninth)

// One digit in one square, whether it's penciled in or written.
pub data Mark { square: Square, digit: Digit }

// Two marks, of which one is right. Their order is the order in which a chain passes through them.
pub data EitherOr { first: Mark, second: Mark }

pub const ninths: List<Ninth> = [0, 1, 2, 3, 4, 5, 6, 7, 8]
pub const all_digits: List<Digit> = [1, 2, 3, 4, 5, 6, 7, 8, 9]
pub const all_squares: List<Square> = List.filled_by(81, square => Square(square))

pub const all_marks: List<Mark> =
  all_squares.flat_map(square => all_digits.map(digit => Mark { square, digit }))

pub const rows: List<House> = ninths.map(n => House.row(n))
pub const columns: List<House> = ninths.map(n => House.column(n))
pub const boxes: List<House> = ninths.map(n => House.box(n))
pub const lines: List<House> = rows + columns

// Boxes come first, since that's where a person finds a pattern most easily.
pub const all_houses: List<House> = boxes + rows + columns

pub fn row_of(square: Square) -> Ninth { square / 9 }
pub fn column_of(square: Square) -> Ninth { square % 9 }
pub fn box_of(square: Square) -> Ninth { row_of(square) / 3 * 3 + column_of(square) / 3 }

pub fn houses_of(square: Square) -> List<House> {
  [:box(box_of(square)), :row(row_of(square)), :column(column_of(square))]
}

pub fn House.has(self, square: Square) -> Bool {
  match self {
    :row(row) => row_of(square) == row
    :column(column) => column_of(square) == column
    :box(box) => box_of(square) == box
  }
}

// The house's squares, in reading order.
pub fn House.square(self, place: Ninth) -> Square {
  claim @has(result)

  match self {
    :row(row) => row * 9 + place
    :column(column) => place * 9 + column
    :box(box) => (box / 3 * 3 + place / 3) * 9 + box % 3 * 3 + place % 3
  }
}

// Two different squares see each other if they share a house.
pub fn sees(a: Square, b: Square) -> Bool {
  claim result == (a != b and any house: House { house.has(a) and house.has(b) })

  prove House.row(row_of(a)).has(a)
    and House.column(column_of(a)).has(a)
    and House.box(box_of(a)).has(a)
  a != b and (row_of(a) == row_of(b) or column_of(a) == column_of(b) or box_of(a) == box_of(b))
}

// The rule of sudoku: every house has every digit, and none has a digit twice.
pub fn is_solved(grid: FullGrid) -> Bool {
  has_no_repeat(grid) and every n in 0..9 {
    has_every_digit(grid, :row(n))
      and has_every_digit(grid, :column(n))
      and has_every_digit(grid, :box(n))
  }
}

fn has_no_repeat(grid: FullGrid) -> Bool {
  every a in 0..81 {
    every b in 0..81 { not sees(a, b) or grid[a] != grid[b] }
  }
}

fn has_every_digit(grid: FullGrid, house: House) -> Bool {
  every digit in 1..10 {
    any place in 0..9 { grid[house.square(place)] == digit }
  }
}

pub data Solution { digits: FullGrid } where is_solved(digits)

pub fn Solution.has(self, mark: Mark) -> Bool { @digits[mark.square] == mark.digit }

pub fn Solution.completes(self, grid: PartGrid) -> Bool {
  every square in 0..81 { grid[square] is none or grid[square] == @digits[square] }
}

// Whether the two marks can't both be right.
pub fn clash(a: Mark, b: Mark) -> Bool {
  claim every solution: Solution {
    if solution.has(a) and solution.has(b) { not result }
  }

  if a.digit == b.digit { sees(a.square, b.square) } else { a.square == b.square }
}

pub spec fn is_rising<T: Ordered>(items: [T]) -> Bool {
  every later in 0..items.size {
    every earlier in 0..later { items[earlier] < items[later] }
  }
}

pub proof fn has_a_home(solution: Solution, house: House, digit: Digit) {
  claim any place in 0..9 { solution.digits[house.square(place)] == digit }

  prove has_every_digit(solution.digits, house) by { cases house }
}

pub proof fn is_listed(mark: Mark) {
  claim all_squares.has(mark.square) and all_digits.has(mark.digit) and all_marks.has(mark)

  prove all_squares[mark.square] == mark.square and all_digits[mark.digit - 1] == mark.digit
  prove all_marks[mark.square * 9 + mark.digit - 1] == mark
}

pub proof fn houses_are_listed() {
  claim every house: House {
    all_houses.has(house)
      and boxes.has(house) == (house is :box(_))
      and lines.has(house) == (house is not :box(_))
  } by {
    match house {
      :box(n) => prove boxes[n] == house and all_houses[n] == house
      :row(n) => prove lines[n] == house and all_houses[9 + n] == house
      :column(n) => prove lines[9 + n] == house and all_houses[18 + n] == house
    }
  }
}
