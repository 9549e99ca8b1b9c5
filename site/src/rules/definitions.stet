// What each technique means, in terms of the pencil marks that a person sees. Claims are stated in
// these terms, so they use none of the code's needs, patterns or deductions.
import ./board { Board }
import ./grid { Digit, EitherOr, House, Mark, Ninth, Square, clash, is_rising, ninths, sees }
import ./techniques { Technique }

// Whether the technique can place the mark, if it's a single, or else cross it out.
pub spec fn yields(technique: Technique, board: Board, mark: Mark) -> Bool {
  opaque

  match technique {
    :naked_single => is_naked_single(board, mark)
    :hidden_single => is_hidden_single(board, mark)
    :pointing => is_lost_to_pointing(board, mark)
    :claiming => is_lost_to_claiming(board, mark)
    :naked_pair => is_lost_to_naked_set(board, mark, 2)
    :hidden_pair => is_lost_to_hidden_set(board, mark, 2)
    :naked_triple => is_lost_to_naked_set(board, mark, 3)
    :hidden_triple => is_lost_to_hidden_set(board, mark, 3)
    :x_wing => is_lost_to_fish(board, mark, 2)
    :y_wing => is_lost_to_y_wing(board, mark)
    :swordfish => is_lost_to_fish(board, mark, 3)
    :x_chain | :xy_chain | :mixed_chain => any chain: List<EitherOr> {
      technique_of(chain) == technique and is_lost_to_chain(board, mark, chain)
    }
  }
}

pub spec fn yields_nothing(technique: Technique, board: Board) -> Bool {
  every mark: Mark { not yields(technique, board, mark) }
}

// It's the only candidate in its square.
pub spec fn is_naked_single(board: Board, mark: Mark) -> Bool {
  board.is_penciled(mark) and every other: Mark {
    if other.square == mark.square and board.is_penciled(other) { other == mark }
  }
}

// It's the only place for its digit in some house.
pub spec fn is_hidden_single(board: Board, mark: Mark) -> Bool {
  any house: House { is_only_place(board, mark, house) }
}

pub spec fn is_only_place(board: Board, mark: Mark, house: House) -> Bool {
  board.is_penciled(mark) and house.has(mark.square) and every other: Mark {
    if other.digit == mark.digit and house.has(other.square) and board.is_penciled(other) {
      other == mark
    }
  }
}

pub spec fn is_single(board: Board, mark: Mark) -> Bool {
  is_naked_single(board, mark) or is_hidden_single(board, mark)
}

// Each is a single, once those before it have been placed.
pub spec fn are_singles_in_turn(run: [Mark], board: Board) -> Bool {
  first = run.first() else return true
  is_single(board, first) and are_singles_in_turn(run[1..], board.with_placed(first))
}

// Nothing else could go in its square, or nothing else could give its digit a place in some house.
// It's what makes a single, and it stays true once the digit has been written.
pub spec fn has_no_rival(board: Board, mark: Mark) -> Bool {
  (every other: Mark {
    if other.square == mark.square and board.has(other) { other == mark }
  }) or any house: House { has_no_rival_in(board, mark, house) }
}

pub spec fn has_no_rival_in(board: Board, mark: Mark, house: House) -> Bool {
  house.has(mark.square) and every other: Mark {
    if other.digit == mark.digit and house.has(other.square) and board.has(other) { other == mark }
  }
}

pub proof fn a_single_has_no_rival(board: Board, mark: Mark) {
  require board.is_tidy()
  claim is_single(board, mark) == (board.is_penciled(mark) and has_no_rival(board, mark))
}

pub spec fn is_lost_to_pointing(board: Board, mark: Mark) -> Bool {
  any box: House {
    any line: House {
      box is :box(_) and line is not :box(_) and is_locked_out(board, mark, box, line)
    }
  }
}

pub spec fn is_lost_to_claiming(board: Board, mark: Mark) -> Bool {
  any line: House {
    any box: House {
      box is :box(_) and line is not :box(_) and is_locked_out(board, mark, line, box)
    }
  }
}

// Its digit has several places in one house. They all lie in another, and it's in the rest of that.
pub spec fn is_locked_out(board: Board, mark: Mark, house: House, other: House) -> Bool {
  board.is_penciled(mark)
    and other.has(mark.square)
    and not house.has(mark.square)
    and is_locked(board, mark.digit, house, other)
}

pub spec fn is_locked(board: Board, digit: Digit, house: House, other: House) -> Bool {
  (any a: Mark {
    any b: Mark {
      a != b and is_place(board, a, digit, house) and is_place(board, b, digit, house)
    }
  })
    and every mark: Mark {
      if is_place(board, mark, digit, house) { other.has(mark.square) }
    }
}

pub spec fn is_place(board: Board, mark: Mark, digit: Digit, house: House) -> Bool {
  board.is_penciled(mark) and mark.digit == digit and house.has(mark.square)
}

// Pairs, triples and fish are one idea. Each of nine pigeons needs one of nine holes to itself.
pub type Loft = squares_of(House) | digits_in(House) | rows_for(Digit) | columns_for(Digit)

// The mark that puts a pigeon in a hole.
pub spec fn Loft.mark(self, pigeon: Ninth, hole: Ninth) -> Mark {
  match self {
    :squares_of(house) => Mark { square: house.square(pigeon), digit: hole + 1 }
    :digits_in(house) => Mark { square: house.square(hole), digit: pigeon + 1 }
    :rows_for(digit) => Mark { square: pigeon * 9 + hole, digit }
    :columns_for(digit) => Mark { square: hole * 9 + pigeon, digit }
  }
}

pub spec fn is_lost_to_naked_set(board: Board, mark: Mark, size: Int) -> Bool {
  any house: House { is_crowded_out(board, mark, :squares_of(house), size) }
}

pub spec fn is_lost_to_hidden_set(board: Board, mark: Mark, size: Int) -> Bool {
  any house: House { is_crowded_out(board, mark, :digits_in(house), size) }
}

pub spec fn is_lost_to_fish(board: Board, mark: Mark, size: Int) -> Bool {
  any digit: Digit {
    is_crowded_out(board, mark, :rows_for(digit), size)
      or is_crowded_out(board, mark, :columns_for(digit), size)
  }
}

// Some pigeons, each of which still has a choice, leave no room for it.
pub spec fn is_crowded_out(board: Board, mark: Mark, loft: Loft, size: Int) -> Bool {
  opaque

  any pigeons: List<Ninth> {
    pigeons.size == size
      and is_rising(pigeons)
      and (every pigeon in pigeons { hole_count(board, loft, pigeon) >= 2 })
      and leave_no_room(board, mark, loft, pigeons)
  }
}

// They have only as many holes between them, and the mark would put another pigeon in one of those.
pub spec fn leave_no_room(board: Board, mark: Mark, loft: Loft, pigeons: [Ninth]) -> Bool {
  holes = holes_of(board, loft, pigeons)
  holes.size == pigeons.size and board.is_penciled(mark) and any other in 0..9 {
    not pigeons.has(other) and any hole in holes { mark == loft.mark(other, hole) }
  }
}

pub spec fn holes_of(board: Board, loft: Loft, pigeons: [Ninth]) -> [Ninth] {
  ninths.filter(hole => pigeons.any(pigeon => board.is_penciled(loft.mark(pigeon, hole))))
}

pub spec fn hole_count(board: Board, loft: Loft, pigeon: Ninth) -> Int {
  ninths.count(hole => board.is_penciled(loft.mark(pigeon, hole)))
}

pub spec fn is_lost_to_y_wing(board: Board, mark: Mark) -> Bool {
  any pivot: Square { is_lost_to_pivot(board, mark, pivot) }
}

pub spec fn is_lost_to_pivot(board: Board, mark: Mark, pivot: Square) -> Bool {
  any first: Square {
    any second: Square {
      first < second and is_between_wings(board, mark, pivot, first, second)
    }
  }
}

// The pivot is x or y. Either makes one of its wings the mark's digit, and the mark sees both.
pub spec fn is_between_wings(
  board: Board,
  mark: Mark,
  pivot: Square,
  first: Square,
  second: Square,
) -> Bool {
  board.is_penciled(mark)
    and sees(mark.square, first)
    and sees(mark.square, second)
    and sees(pivot, first)
    and sees(pivot, second)
    and not sees(first, second)
    and any x: Digit {
      any y: Digit {
        has_just(board, pivot, x, y)
          and has_just(board, first, x, mark.digit)
          and has_just(board, second, y, mark.digit)
      }
    }
}

pub spec fn has_just(board: Board, square: Square, a: Digit, b: Digit) -> Bool {
  a != b
    and board.is_penciled(Mark { square, digit: a })
    and board.is_penciled(Mark { square, digit: b })
    and every digit: Digit {
      digit == a or digit == b or not board.is_penciled(Mark { square, digit })
    }
}

// It clashes with both of the chain's ends.
pub spec fn is_lost_to_chain(board: Board, mark: Mark, chain: [EitherOr]) -> Bool {
  is_chain(board, chain)
    and board.is_penciled(mark)
    and clash(chain[0].first, mark)
    and clash(chain[chain.size - 1].second, mark)
}

pub spec fn is_chain(board: Board, chain: [EitherOr]) -> Bool {
  2 <= chain.size <= 5
    and (every it in chain { is_either_or(board, it) })
    and every i in 1..chain.size { clash(chain[i - 1].second, chain[i].first) }
}

// They're a square's only two candidates, or a digit's only two places in some house.
pub spec fn is_either_or(board: Board, either_or: EitherOr) -> Bool {
  opaque

  EitherOr { first, second } = either_or
  (first.square == second.square and has_just(board, first.square, first.digit, second.digit))
    or any house: House { are_only_places(board, first, second, house) }
}

pub spec fn are_only_places(board: Board, first: Mark, second: Mark, house: House) -> Bool {
  first != second and every mark: Mark {
    is_place(board, mark, first.digit, house) == (mark == first or mark == second)
  }
}

pub spec fn technique_of(chain: [EitherOr]) -> Technique {
  if every it in chain { it.first.digit == chain[0].first.digit == it.second.digit } {
    :x_chain
  } else if every it in chain { it.first.square == it.second.square } {
    :xy_chain
  } else {
    :mixed_chain
  }
}
