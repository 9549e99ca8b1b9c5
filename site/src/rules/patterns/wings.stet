// The Y-wing.
part of patterns

// A pivot with candidates x and y sees one wing with x and z, and another with y and z.
pub fn y_wings(board: Board) -> List<Pattern> {
  claim place_nothing(result, board)
  claim if board.is_tidy() {
    every mark: Mark {
      cross_out(result, board, mark) == is_lost_to_y_wing(board, mark)
    }
  }

  pairs = squares_with_two_options(board)
  var found = List<Pattern>()
  for i, pivot in pairs {
    invariant if board.is_tidy() {
      every mark: Mark {
        cross_out(found, board, mark) == any k in 0..i { is_lost_to_pivot(board, mark, pairs[k]) }
      }
    }

    found.append(y_wings_around(board, pivot, pairs))
  }

  found
}

fn squares_with_two_options(board: Board) -> List<Square> {
  claim are_the_pairs(result, board)

  prove every square in 0..81 { all_squares[square] == square }
  prove every square: Square {
    if board.is_tidy() {
      (board.option_count(:digit_for(square)) == 2) == has_two(board, square)
    }
  }

  all_squares.filter(square => board.option_count(:digit_for(square)) == 2)
}

fn y_wings_around(board: Board, pivot: Square, pairs: [Square]) -> List<Pattern> {
  proved require are_the_pairs(pairs, board) and pairs.has(pivot)
  claim place_nothing(result, board)
  claim if board.is_tidy() {
    every mark: Mark {
      cross_out(result, board, mark) == is_lost_to_pivot(board, mark, pivot)
    }
  }

  seen = pairs.filter(square => sees(pivot, square))
  couples = choices(seen, 2)
  prove every mark: Mark {
    every first: Square {
      every second: Square {
        if board.is_tidy()
            and first < second
            and is_between_wings(board, mark, pivot, first, second) {
          any wings in couples { wings[0] == first and wings[1] == second }
        }
      }
    }
  } by {
    couple: List<Square> = [first, second]
    prove is_choice(couple, seen, 2) and couples.has(couple)
  }

  var found = List<Pattern>()
  for i, wings in couples {
    invariant if board.is_tidy() {
      every mark: Mark {
        cross_out(found, board, mark) == any k in 0..i {
          is_between_wings(board, mark, pivot, couples[k][0], couples[k][1])
        }
      }
    }

    if y_wing(board, pivot, wings[0], wings[1]) is some(pattern) { found.push(pattern) }
  }

  found
}

fn y_wing(board: Board, pivot: Square, first: Square, second: Square) -> Pattern? {
  proved require first != second and sees(pivot, first) and sees(pivot, second)
  proved require if board.is_tidy() {
    has_two(board, pivot) and has_two(board, first) and has_two(board, second)
  }

  claim result?.places(board) is none
  claim if board.is_tidy() {
    every mark: Mark {
      (result is some(pattern) and pattern.crosses_out(board, mark))
        == is_between_wings(board, mark, pivot, first, second)
    }
  }

  // Wings that see each other make a naked triple instead.
  if sees(first, second) { return none }
  x = try shared_digit(board, pivot, first)
  y = try shared_digit(board, pivot, second)
  z = try shared_digit(board, first, second)
  if x == y { return none }
  pattern = Pattern {
    needs: [:digit_for(pivot), :digit_for(first), :digit_for(second)],
    targets: homes_around(Mark { square: first, digit: z }),
  }

  prove every mark: Mark {
    if board.is_tidy() {
      pattern.crosses_out(board, mark) == is_between_wings(board, mark, pivot, first, second)
    }
  } by {
    wings_cross_out(board, pattern, YWing { pivot, first, second, x, y, z }, mark)
  }

  pattern
}

// This is none unless the squares have exactly one candidate in common.
fn shared_digit(board: Board, a: Square, b: Square) -> Digit? {
  claim if result is some(digit) {
    is_in_both(board, digit, a, b)
      and every other: Digit { other == digit or not is_in_both(board, other, a, b) }
  } else {
    every digit: Digit {
      if is_in_both(board, digit, a, b) {
        any other: Digit { other != digit and is_in_both(board, other, a, b) }
      }
    }
  }

  others = board.candidates(b)
  shared = board.candidates(a).filter(it => others.has(it))
  prove if shared.size > 1 {
    shared[0] != shared[1]
      and is_in_both(board, shared[0], a, b)
      and is_in_both(board, shared[1], a, b)
  }

  [digit] = shared else return none
  digit
}
