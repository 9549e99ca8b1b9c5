// The techniques as a sudoku book states them. This is a slow model to check the real ones against,
// so it uses none of their needs or patterns.
import ./board { Board }
import ./grid {
  Digit, House, Mark, Square, all_digits, all_houses, all_marks, all_squares, boxes, columns, rows,
  sees,
}
import ./techniques { Technique }

// All that the technique could place, for a single, or else cross out.
pub fn finds(technique: Technique, board: Board) -> List<Mark> {
  marks = all_marks.filter(mark => board.is_penciled(mark))
  match technique {
    :naked_single => marks.filter(mark => board.candidates(mark.square).size == 1)
    :hidden_single => all_houses.flat_map(house => lone_digits(inside(house, marks)))
    :pointing => locked(marks, boxes, rows + columns)
    :claiming => locked(marks, rows + columns, boxes)
    :naked_pair => all_houses.flat_map(house => naked(inside(house, marks), 2))
    :hidden_pair => all_houses.flat_map(house => hidden(inside(house, marks), 2))
    :naked_triple => all_houses.flat_map(house => naked(inside(house, marks), 3))
    :hidden_triple => all_houses.flat_map(house => hidden(inside(house, marks), 3))
    :x_wing => all_digits.flat_map(digit => fish(of_digit(digit, marks), 2))
    :y_wing => y_wings(board, marks)
    :swordfish => all_digits.flat_map(digit => fish(of_digit(digit, marks), 3))
  }
}

// The digit that a naked or a hidden single would put in this square.
pub fn single_for(board: Board, square: Square) -> Mark? {
  marks = board.candidates(square).map(digit => Mark { square, digit })
  if marks is [only] { return only }
  marks.first_where(mark => {
    others =
      all_squares.filter(it => it != square and board.is_penciled(Mark { ..mark, square: it }))
    all_houses.any(house => house.has(square) and not others.any(it => house.has(it)))
  })
}

fn inside(house: House, marks: [Mark]) -> List<Mark> { marks.filter(it => house.has(it.square)) }
fn of_digit(digit: Digit, marks: [Mark]) -> List<Mark> { marks.filter(it => it.digit == digit) }

fn lone_digits(marks: [Mark]) -> List<Mark> {
  marks.filter(mark => of_digit(mark.digit, marks).size == 1)
}

fn locked(marks: [Mark], houses: [House], others: [House]) -> List<Mark> {
  var found = List<Mark>()
  for digit in all_digits {
    places = of_digit(digit, marks)
    for house in houses {
      here = inside(house, places)
      for other in others {
        if here.size > 1 and inside(other, here) == here {
          found.append(inside(other, places).filter(mark => not here.has(mark)))
        }
      }
    }
  }

  found
}

fn naked(marks: [Mark], size: Int) -> List<Mark> {
  crowded_out(marks, size, mark => mark.square, mark => mark.digit)
}

fn hidden(marks: [Mark], size: Int) -> List<Mark> {
  crowded_out(marks, size, mark => mark.digit, mark => mark.square)
}

fn fish(marks: [Mark], size: Int) -> List<Mark> {
  crowded_out(marks, size, mark => mark.square / 9, mark => mark.square % 9)
    + crowded_out(marks, size, mark => mark.square % 9, mark => mark.square / 9)
}

// If some pigeons have only as many holes between them, no other pigeon can have one of those.
fn crowded_out(
  marks: [Mark],
  size: Int,
  pigeon: fn(Mark) -> Int,
  hole: fn(Mark) -> Int,
) -> List<Mark> {
  var pigeons = List<Int>(), found = List<Mark>()
  for mark in marks {
    if marks.count(it => pigeon(it) == pigeon(mark)) > 1 { pigeons.push_unique(pigeon(mark)) }
  }

  for subset in 0..(1 << pigeons.size) {
    if subset.count_ones() != size { continue }
    own = marks.filter(mark => pigeons.find(pigeon(mark)) is some(i) and ((subset >> i) & 1) == 1)
    holes = Set.of(own.map(mark => hole(mark)))
    if holes.size == size {
      found.append(marks.filter(mark => holes.has(hole(mark)) and not own.has(mark)))
    }
  }

  found
}

fn y_wings(board: Board, marks: [Mark]) -> List<Mark> {
  var found = List<Mark>()
  for pivot in all_squares {
    [x, y] = board.candidates(pivot) else continue
    for z in all_digits {
      for a in wings(board, pivot, x, z) {
        for b in wings(board, pivot, y, z) {
          if sees(a, b) { continue }
          found.append(of_digit(z, marks).filter(it => sees(it.square, a) and sees(it.square, b)))
        }
      }
    }
  }

  found
}

fn wings(board: Board, pivot: Square, a: Digit, b: Digit) -> List<Square> {
  all_squares.filter(it => sees(pivot, it) and board.candidates(it) == [min(a, b), max(a, b)])
}
