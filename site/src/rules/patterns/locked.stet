// Pointing and claiming.
part of patterns

pub fn pointing(board: Board) -> List<Pattern> {
  claim place_nothing(result, board)
  claim if board.is_tidy() {
    every mark: Mark {
      cross_out(result, board, mark) == is_lost_to_pointing(board, mark)
    }
  }

  proof houses_are_listed()
  locked(board, boxes, lines)
}

pub fn claiming(board: Board) -> List<Pattern> {
  claim place_nothing(result, board)
  claim if board.is_tidy() {
    every mark: Mark {
      cross_out(result, board, mark) == is_lost_to_claiming(board, mark)
    }
  }

  proof houses_are_listed()
  locked(board, lines, boxes)
}

fn locked(board: Board, houses: [House], crossing: [House]) -> List<Pattern> {
  proved require are_alike(crossing)
  claim place_nothing(result, board)
  claim if board.is_tidy() {
    every mark: Mark {
      cross_out(result, board, mark) == any house in houses {
        any other in crossing { is_locked_out(board, mark, house, other) }
      }
    }
  }

  houses.flat_map(house => locked_in(board, house, crossing))
}

fn locked_in(board: Board, house: House, crossing: [House]) -> List<Pattern> {
  proved require are_alike(crossing)
  claim place_nothing(result, board)
  claim if board.is_tidy() {
    every mark: Mark {
      cross_out(result, board, mark)
        == any other in crossing { is_locked_out(board, mark, house, other) }
    }
  }

  var found = List<Pattern>()
  for digit in 1..10 {
    invariant if board.is_tidy() {
      every mark: Mark {
        cross_out(found, board, mark)
          == (mark.digit < digit
            and any other in crossing { is_locked_out(board, mark, house, other) })
      }
    }

    if locked_digit(board, digit, house, crossing) is some(pattern) { found.push(pattern) }
  }

  found
}

// They're all boxes or all lines, so no two of them share more than one square.
spec fn are_alike(houses: [House]) -> Bool {
  (every house in houses { house is :box(_) }) or every house in houses { house is not :box(_) }
}

// All of a digit's places in one house are where it crosses another.
fn locked_digit(board: Board, digit: Digit, house: House, crossing: [House]) -> Pattern? {
  proved require are_alike(crossing)
  claim result?.places(board) is none
  claim if board.is_tidy() {
    every mark: Mark {
      (result is some(pattern) and pattern.crosses_out(board, mark))
        == (mark.digit == digit
          and any other in crossing { is_locked_out(board, mark, house, other) })
    }
  }

  places = board.options(:home_in(house, digit))
  prove every other: House {
    if board.is_tidy() {
      is_locked(board, digit, house, other)
        == (places.size >= 2 and every mark in places { other.has(mark.square) })
    }
  } by {
    locked_by_options(board, digit, house, other)
  }

  if places.size < 2 { return none }
  other = try crossing.first_where(it => places.all(mark => it.has(mark.square)))

  pattern = Pattern { needs: [:home_in(house, digit)], targets: [:home_in(other, digit)] }
  prove every mark: Mark {
    if board.is_tidy() {
      pattern.crosses_out(board, mark)
        == (mark.digit == digit and is_locked_out(board, mark, house, other))
    }
  } by {
    locks_out(board, pattern, digit, house, other, mark)
  }

  pattern
}
