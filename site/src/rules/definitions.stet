// What each technique means, in terms of the pencil marks that a person sees. Claims are stated in
// these terms, so they use none of the code's needs, patterns or deductions.
import ./board { Board }
import ./grid { Digit, House, Mark, Square }

// It's the only candidate in its square.
pub spec fn is_naked_single(board: Board, mark: Mark) -> Bool {
  board.is_penciled(mark) and every other: Mark {
    if other.square == mark.square and board.is_penciled(other) { other == mark }
  }
}

// It's the only place for its digit in some house.
pub spec fn is_hidden_single(board: Board, mark: Mark) -> Bool {
  any house: House { is_only_place(board, mark, house) }
}

pub spec fn is_only_place(board: Board, mark: Mark, house: House) -> Bool {
  board.is_penciled(mark) and house.has(mark.square) and every other: Mark {
    if other.digit == mark.digit and house.has(other.square) and board.is_penciled(other) {
      other == mark
    }
  }
}

pub spec fn is_single(board: Board, mark: Mark) -> Bool {
  is_naked_single(board, mark) or is_hidden_single(board, mark)
}

pub spec fn is_lost_to_pointing(board: Board, mark: Mark) -> Bool {
  any box: House {
    any line: House {
      box is :box(_) and line is not :box(_) and is_locked_out(board, mark, box, line)
    }
  }
}

pub spec fn is_lost_to_claiming(board: Board, mark: Mark) -> Bool {
  any line: House {
    any box: House {
      box is :box(_) and line is not :box(_) and is_locked_out(board, mark, line, box)
    }
  }
}

// Its digit has several places in one house. They all lie in another, and it's in the rest of that.
pub spec fn is_locked_out(board: Board, mark: Mark, house: House, other: House) -> Bool {
  board.is_penciled(mark)
    and other.has(mark.square)
    and not house.has(mark.square)
    and is_locked(board, mark.digit, house, other)
}

pub spec fn is_locked(board: Board, digit: Digit, house: House, other: House) -> Bool {
  (any a: Mark {
    any b: Mark {
      a != b and is_place(board, a, digit, house) and is_place(board, b, digit, house)
    }
  })
    and every mark: Mark {
      if is_place(board, mark, digit, house) { other.has(mark.square) }
    }
}

pub spec fn is_place(board: Board, mark: Mark, digit: Digit, house: House) -> Bool {
  board.is_penciled(mark) and mark.digit == digit and house.has(mark.square)
}
