// What each technique means, in terms of the pencil marks that a person sees. Claims are stated in
// these terms, so they use none of the code's needs, patterns or deductions.
import ./board { Board }
import ./grid { Digit, House, Mark, Square }

// It's the only candidate in its square.
pub spec fn is_naked_single(board: Board, mark: Mark) -> Bool {
  board.is_penciled(mark) and every other: Mark {
    if other.square == mark.square and board.is_penciled(other) { other == mark }
  }
}

// It's the only place for its digit in some house.
pub spec fn is_hidden_single(board: Board, mark: Mark) -> Bool {
  any house: House { is_only_place(board, mark, house) }
}

pub spec fn is_only_place(board: Board, mark: Mark, house: House) -> Bool {
  board.is_penciled(mark) and house.has(mark.square) and every other: Mark {
    if other.digit == mark.digit and house.has(other.square) and board.is_penciled(other) {
      other == mark
    }
  }
}

pub spec fn is_single(board: Board, mark: Mark) -> Bool {
  is_naked_single(board, mark) or is_hidden_single(board, mark)
}
