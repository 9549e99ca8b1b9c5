// Naked and hidden singles.
part of patterns

// The claims that use this hold on any board. Those by the techniques' definitions look as if they
// cover them, but only speak of tidy boards.
pub spec fn has_lone_candidate(board: Board) -> Bool {
  any square in 0..81 { is_forced(board, :digit_for(square)) }
}

spec fn is_forced(board: Board, need: Need) -> Bool {
  board.options(need) is [mark] and board.is_open(mark.square)
}

pub fn naked_singles(board: Board) -> List<Pattern> {
  claim if has_lone_candidate(board) {
    any pattern in result { pattern.needs is [need] and is_forced(board, need) }
  }

  claim if board.is_tidy() {
    every mark: Mark { place(result, board, mark) == is_naked_single(board, mark) }
  }

  claim all_clear_rivals(result, board)

  prove every need: Need { square_needs.has(need) == (need is :digit_for(_)) } by {
    need_is_listed(need)
  }

  prove every mark: Mark {
    is_naked_single(board, mark) == board.pencils_only(mark, :digit_for(mark.square))
  }

  singles(board, square_needs)
}

pub fn hidden_singles(board: Board) -> List<Pattern> {
  claim if board.is_tidy() {
    every mark: Mark { place(result, board, mark) == is_hidden_single(board, mark) }
  }

  claim all_clear_rivals(result, board)

  prove every need: Need { house_needs.has(need) == (need is :home_in(_, _)) } by {
    need_is_listed(need)
  }

  prove every mark: Mark {
    every house: House {
      need = Need.home_in(house, mark.digit)
      house_needs.has(need) and is_only_place(board, mark, house) == board.pencils_only(mark, need)
    }
  }

  singles(board, house_needs)
}

pub spec fn place(patterns: [Pattern], board: Board, mark: Mark) -> Bool {
  any pattern in patterns { pattern.places(board) == mark }
}

// Each one places a digit, and aims at all of that digit's rivals.
pub spec fn all_clear_rivals(patterns: [Pattern], board: Board) -> Bool {
  every pattern in patterns { clears_rivals(pattern, board) }
}

pub spec fn clears_rivals(pattern: Pattern, board: Board) -> Bool {
  pattern.places(board) is some(placed) and board.is_open(placed.square) and every mark: Mark {
    if clash(placed, mark) and board.has(mark) { pattern.aims_at(mark) }
  }
}

fn singles(board: Board, needs: [Need]) -> List<Pattern> {
  claim if board.is_tidy() {
    every mark: Mark {
      place(result, board, mark) == any need in needs { board.pencils_only(mark, need) }
    }
  }

  claim all_clear_rivals(result, board)

  needs.filter_map(need => single(board, need))
}

fn single(board: Board, need: Need) -> Pattern? {
  claim if board.is_tidy() {
    every mark: Mark {
      (result?.places(board) == mark) == board.pencils_only(mark, need)
    }
  }

  claim if result is some(pattern) { clears_rivals(pattern, board) }

  proof options_are_exact(board, need)
  prove every it: Mark {
    if board.is_tidy() {
      board.pencils_only(it, need) == (board.options(need) == [it] and board.is_open(it.square))
    }
  } by {
    lone_option(board, need, it)
  }

  [mark] = board.options(need) else return none
  if not board.is_open(mark.square) { return none }
  Pattern { needs: [need], targets: needs_met_by(mark) }
}
