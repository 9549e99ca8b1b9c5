// The techniques as a sudoku book states them. This is a slow model to check the real ones against,
// so it uses none of their needs or patterns.
import ./board { Board }
import ./chains { ChainKind }
import ./grid {
  Digit, EitherOr, House, Mark, Square, all_digits, all_houses, all_marks, all_squares, boxes,
  columns, rows, sees,
}
import ./techniques { Technique }

// All that the technique could place, for a single, or else cross out. Of the chains, only the
// shortest count.
pub fn finds(technique: Technique, board: Board) -> List<Mark> {
  marks = all_marks.filter(mark => board.is_penciled(mark))
  match technique {
    :naked_single => marks.filter(mark => board.candidates(mark.square).size == 1)
    :hidden_single => all_houses.flat_map(house => lone_digits(inside(house, marks)))
    :pointing => locked(marks, boxes, rows + columns)
    :claiming => locked(marks, rows + columns, boxes)
    :naked_pair => all_houses.flat_map(house => naked(inside(house, marks), 2))
    :hidden_pair => all_houses.flat_map(house => hidden(inside(house, marks), 2))
    :naked_triple => all_houses.flat_map(house => naked(inside(house, marks), 3))
    :hidden_triple => all_houses.flat_map(house => hidden(inside(house, marks), 3))
    :x_wing => all_digits.flat_map(digit => fish(of_digit(digit, marks), 2))
    :y_wing => y_wings(board, marks)
    :swordfish => all_digits.flat_map(digit => fish(of_digit(digit, marks), 3))
    :x_chain => lost_to_shortest(:one_digit, board)
    :xy_chain => lost_to_shortest(:squares, board)
    :mixed_chain => lost_to_shortest(:mixed, board)
  }
}

// The digit that a naked or a hidden single would put in this square.
pub fn single_for(board: Board, square: Square) -> Mark? {
  marks = board.candidates(square).map(digit => Mark { square, digit })
  if marks is [only] { return only }
  marks.first_where(mark => {
    others =
      all_squares.filter(it => it != square and board.is_penciled(Mark { ..mark, square: it }))
    all_houses.any(house => house.has(square) and not others.any(it => house.has(it)))
  })
}

fn inside(house: House, marks: [Mark]) -> List<Mark> { marks.filter(it => house.has(it.square)) }
fn of_digit(digit: Digit, marks: [Mark]) -> List<Mark> { marks.filter(it => it.digit == digit) }

fn lone_digits(marks: [Mark]) -> List<Mark> {
  marks.filter(mark => of_digit(mark.digit, marks).size == 1)
}

fn locked(marks: [Mark], houses: [House], others: [House]) -> List<Mark> {
  var found = List<Mark>()
  for digit in all_digits {
    places = of_digit(digit, marks)
    for house in houses {
      here = inside(house, places)
      for other in others {
        if here.size > 1 and inside(other, here) == here {
          found.append(inside(other, places).filter(mark => not here.has(mark)))
        }
      }
    }
  }

  found
}

fn naked(marks: [Mark], size: Int) -> List<Mark> {
  crowded_out(marks, size, mark => mark.square, mark => mark.digit)
}

fn hidden(marks: [Mark], size: Int) -> List<Mark> {
  crowded_out(marks, size, mark => mark.digit, mark => mark.square)
}

fn fish(marks: [Mark], size: Int) -> List<Mark> {
  crowded_out(marks, size, mark => mark.square / 9, mark => mark.square % 9)
    + crowded_out(marks, size, mark => mark.square % 9, mark => mark.square / 9)
}

// If some pigeons have only as many holes between them, no other pigeon can have one of those.
fn crowded_out(
  marks: [Mark],
  size: Int,
  pigeon: fn(Mark) -> Int,
  hole: fn(Mark) -> Int,
) -> List<Mark> {
  var pigeons = List<Int>(), found = List<Mark>()
  for mark in marks {
    if marks.count(it => pigeon(it) == pigeon(mark)) > 1 { pigeons.push_unique(pigeon(mark)) }
  }

  for subset in 0..(1 << pigeons.size) {
    if subset.count_ones() != size { continue }
    own = marks.filter(mark => pigeons.find(pigeon(mark)) is some(i) and ((subset >> i) & 1) == 1)
    holes = Set.of(own.map(mark => hole(mark)))
    if holes.size == size {
      found.append(marks.filter(mark => holes.has(hole(mark)) and not own.has(mark)))
    }
  }

  found
}

fn y_wings(board: Board, marks: [Mark]) -> List<Mark> {
  var found = List<Mark>()
  for pivot in all_squares {
    [x, y] = board.candidates(pivot) else continue
    for z in all_digits {
      for a in wings(board, pivot, x, z) {
        for b in wings(board, pivot, y, z) {
          if sees(a, b) { continue }
          found.append(of_digit(z, marks).filter(it => sees(it.square, a) and sees(it.square, b)))
        }
      }
    }
  }

  found
}

fn wings(board: Board, pivot: Square, a: Digit, b: Digit) -> List<Square> {
  all_squares.filter(it => sees(pivot, it) and board.candidates(it) == [min(a, b), max(a, b)])
}

fn are_rivals(a: Mark, b: Mark) -> Bool {
  (a.square == b.square and a.digit != b.digit) or (a.digit == b.digit and sees(a.square, b.square))
}

fn penciled(board: Board) -> List<Mark> { all_marks.filter(mark => board.is_penciled(mark)) }

fn either_ors(board: Board) -> List<EitherOr> {
  marks = penciled(board)
  in_squares = all_squares.map(square => marks.filter(it => it.square == square))
  in_houses = all_houses.flat_map(house => inside(house, marks).group_by(it => it.digit).values())
  var found = List<EitherOr>()
  for group in in_squares + in_houses {
    [a, b] = group else continue
    found.push_unique(EitherOr { first: a, second: b })
    found.push_unique(EitherOr { first: b, second: a })
  }

  found
}

pub fn is_chain(chain: [EitherOr], board: Board) -> Bool {
  on_board = either_ors(board)
  2 <= chain.size <= 5
    and chain.all(it => on_board.has(it))
    and every i in 1..chain.size { are_rivals(chain[i - 1].second, chain[i].first) }
}

pub fn kind_of(chain: [EitherOr]) -> ChainKind {
  digits = Set.of(chain.flat_map(it => [it.first.digit, it.second.digit]))
  if digits.size == 1 { return :one_digit }
  if chain.all(it => it.first.square == it.second.square) { :squares } else { :mixed }
}

pub fn lost_to_ends(near: Mark, far: Mark, board: Board) -> List<Mark> {
  penciled(board).filter(mark => are_rivals(mark, near) and are_rivals(mark, far))
}

// The fewest either-ors in a chain of this kind that crosses something out.
pub fn fewest_either_ors(kind: ChainKind, board: Board) -> Int? {
  shortest_chains(kind, board).map(found => found.0)
}

fn lost_to_shortest(kind: ChainKind, board: Board) -> List<Mark> {
  shortest_chains(kind, board).map(found => found.1) else []
}

// That size, and all that the chains of that size cross out. It walks forward from each either-or,
// and treats two walks as one if they have the same ends and kind.
fn shortest_chains(kind: ChainKind, board: Board) -> (Int, List<Mark>)? {
  all = either_ors(board).filter(it => kind == :mixed or kind_of([it]) == kind)
  marks = penciled(board)
  rivals = Map.of(marks, mark => (mark, marks.filter(it => are_rivals(mark, it))))
  after = Map.of(marks, mark => (mark, all.filter(it => are_rivals(mark, it.first))))
  var walks = all.map(it => [it].list())
  for size in 2..=5 {
    var longer = Map<(Mark, Mark, ChainKind), List<EitherOr>>()
    for walk in walks {
      for next in after[walk[size - 2].second] {
        chain = walk + [next]
        longer[(chain[0].first, next.second, kind_of(chain))] = chain
      }
    }

    walks = longer.values().filter(chain => kind == :mixed or kind_of(chain) == kind)
    lost = walks
      .filter(chain => kind_of(chain) == kind)
      .flat_map(
        chain => rivals[chain[0].first].filter(it => are_rivals(it, chain[size - 1].second))
      )
    if not lost.is_empty() { return (size, lost) }
  }

  none
}
