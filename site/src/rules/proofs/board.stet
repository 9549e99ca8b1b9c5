// These tie a need's slots and options to the pencil marks that meet it.
part of board

pub spec fn Need.slot_of(self, mark: Mark) -> Ninth {
  claim if @is_met_by(mark) { @mark(result) == mark }

  match self {
    :digit_for(_) => mark.digit - 1
    :home_in(:row(_), _) => mark.square % 9
    :home_in(:column(_), _) => mark.square / 9
    :home_in(:box(_), _) => mark.square / 9 % 3 * 3 + mark.square % 3
  }
}

pub proof fn marks_are_exact(need: Need) {
  claim every mark: Mark { need.marks().has(mark) == need.is_met_by(mark) }

  prove every mark: Mark {
    if need.is_met_by(mark) { need.marks()[need.slot_of(mark)] == mark }
  }
}

pub proof fn options_are_exact(board: Board, need: Need) {
  claim every mark: Mark {
    board.options(need).has(mark) == (need.is_met_by(mark) and board.has(mark))
  }

  marks_are_exact(need)
}

// A written digit would have crossed out the pencil mark, so no option is a written digit.
pub proof fn options_are_penciled(board: Board, need: Need, mark: Mark) {
  require board.is_tidy() and need.is_met_by(mark) and board.is_penciled(mark)
  claim every other: Mark {
    if need.is_met_by(other) { board.has(other) == board.is_penciled(other) }
  }
}

pub spec fn Board.pencils_only(self, mark: Mark, need: Need) -> Bool {
  need.is_met_by(mark) and @is_penciled(mark) and every other: Mark {
    if need.is_met_by(other) and @is_penciled(other) { other == mark }
  }
}

pub proof fn lone_option(board: Board, need: Need, mark: Mark) {
  require board.is_tidy()
  claim board.pencils_only(mark, need)
    == (board.options(need) == [mark] and board.is_open(mark.square))

  options_are_exact(board, need)
  if board.pencils_only(mark, need) {
    options = board.options(need)
    prove if options.size > 1 { options[1] == mark }
  }
}

pub proof fn need_is_listed(need: Need) {
  claim square_needs.has(need) == (need is :digit_for(_))
  claim house_needs.has(need) == (need is :home_in(_, _))

  match need {
    :digit_for(square) => prove square_needs[square] == need
    :home_in(:box(n), digit) => prove house_needs[n * 9 + digit - 1] == need
    :home_in(:row(n), digit) => prove house_needs[81 + n * 9 + digit - 1] == need
    :home_in(:column(n), digit) => prove house_needs[162 + n * 9 + digit - 1] == need
  }
}

// Nor is one a written digit if there are several.
pub proof fn several_options(board: Board, need: Need) {
  require board.is_tidy()
  claim if board.options(need).size >= 2 {
    every mark in board.options(need) { board.is_penciled(mark) }
  }

  claim (board.options(need).size >= 2) == any a: Mark {
    any b: Mark {
      a != b
        and need.is_met_by(a)
        and need.is_met_by(b)
        and board.is_penciled(a)
        and board.is_penciled(b)
    }
  }

  options_are_exact(board, need)
  if board.options(need) is [first, second, ..] {
    prove clash(first, second)
      and not is_blocked(second, board.digits)
      and not is_blocked(first, board.digits)
  }
}

pub proof fn options_are_counted(board: Board, need: Need) {
  claim board.option_count(need) == board.options(need).size

  prove need.marks() == ninths.map(slot => need.mark(slot))
}

pub proof fn count_falls<T: Exact>(items: [T], before: fn(T) -> Bool, after: fn(T) -> Bool) {
  require every item in items { before(item) or not after(item) }
  claim items.count(after) <= items.count(before)
  claim if any item in items { before(item) and not after(item) } {
    items.count(after) < items.count(before)
  }
}
