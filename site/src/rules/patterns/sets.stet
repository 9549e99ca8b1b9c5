// Pairs, triples and fish.
part of patterns

// A pair or a triple.
pub type SetSize = Int where 2 <= it <= 3

// Some squares of a house have only that many digits between them.
pub fn naked_sets(board: Board, size: SetSize) -> List<Pattern> {
  claim place_nothing(result, board)
  claim if board.is_tidy() {
    every mark: Mark {
      cross_out(result, board, mark) == is_lost_to_naked_set(board, mark, size)
    }
  }

  proof houses_are_listed()
  all_houses.flat_map(house => sets(board, :squares_of(house), size))
}

// Some digits have only that many squares of a house between them.
pub fn hidden_sets(board: Board, size: SetSize) -> List<Pattern> {
  claim place_nothing(result, board)
  claim if board.is_tidy() {
    every mark: Mark {
      cross_out(result, board, mark) == is_lost_to_hidden_set(board, mark, size)
    }
  }

  proof houses_are_listed()
  all_houses.flat_map(house => sets(board, :digits_in(house), size))
}

// In some rows, a digit has only that many columns between them, or the other way round.
pub fn fish(board: Board, size: SetSize) -> List<Pattern> {
  claim place_nothing(result, board)
  claim if board.is_tidy() {
    every mark: Mark {
      cross_out(result, board, mark) == is_lost_to_fish(board, mark, size)
    }
  }

  all_digits.flat_map(
    digit => sets(board, :rows_for(digit), size) + sets(board, :columns_for(digit), size)
  )
}

fn pigeon_need(loft: Loft, pigeon: Ninth) -> Need {
  match loft {
    :squares_of(house) => :digit_for(house.square(pigeon))
    :digits_in(house) => :home_in(house, pigeon + 1)
    :rows_for(digit) => :home_in(:row(pigeon), digit)
    :columns_for(digit) => :home_in(:column(pigeon), digit)
  }
}

fn hole_need(loft: Loft, hole: Ninth) -> Need {
  match loft {
    :squares_of(house) => :home_in(house, hole + 1)
    :digits_in(house) => :digit_for(house.square(hole))
    :rows_for(digit) => :home_in(:column(hole), digit)
    :columns_for(digit) => :home_in(:row(hole), digit)
  }
}

fn sets(board: Board, loft: Loft, size: SetSize) -> List<Pattern> {
  claim place_nothing(result, board)
  claim if board.is_tidy() {
    every mark: Mark {
      cross_out(result, board, mark) == is_crowded_out(board, mark, loft, size)
    }
  }

  narrow = ninths.filter(pigeon => is_narrow(board, loft, pigeon, size))
  prove every pigeon: Ninth {
    ninths[pigeon] == pigeon and narrow.has(pigeon) == is_narrow(board, loft, pigeon, size)
  }

  groups = choices(narrow, size)
  prove every pigeons: List<Ninth> {
    if board.is_tidy() and holes_of(board, loft, pigeons).size == pigeons.size {
      groups.has(pigeons)
        == (pigeons.size == size
          and is_rising(pigeons)
          and every pigeon in pigeons { hole_count(board, loft, pigeon) >= 2 })
    }
  } by {
    prove every pigeon in pigeons {
      if pigeons.size == size {
        is_narrow(board, loft, pigeon, size) == (hole_count(board, loft, pigeon) >= 2)
      }
    } by {
      narrow_enough(board, loft, pigeons, pigeon)
    }
  }

  var found = List<Pattern>()
  for i, pigeons in groups {
    invariant place_nothing(found, board)
    invariant if board.is_tidy() {
      every mark: Mark {
        cross_out(found, board, mark)
          == any k in 0..i { leave_no_room(board, mark, loft, groups[k]) }
      }
    }

    if set_of(board, loft, pigeons) is some(pattern) { found.push(pattern) }
  }

  found
}

fn is_narrow(board: Board, loft: Loft, pigeon: Ninth, size: SetSize) -> Bool {
  2 <= board.option_count(pigeon_need(loft, pigeon)) <= size
}

// If the pigeons have only as many holes between them, they use those up.
fn set_of(board: Board, loft: Loft, pigeons: [Ninth]) -> Pattern? {
  proved require is_rising(pigeons)
  proved require every pigeon in pigeons { board.option_count(pigeon_need(loft, pigeon)) >= 2 }
  claim if result is some(pattern) { pattern.needs.size == pigeons.size }
  claim if board.is_tidy() {
    every mark: Mark {
      (result is some(pattern) and pattern.crosses_out(board, mark))
        == leave_no_room(board, mark, loft, pigeons)
    }
  }

  needs = pigeons.map(pigeon => pigeon_need(loft, pigeon))
  holes = ninths.filter(hole => needs.any(need => board.has(need.mark(hole))))
  prove if board.is_tidy() { holes == holes_of(board, loft, pigeons) } by {
    prove every i in 0..pigeons.size { has_only_pencil_marks(board, loft, pigeons[i]) } by {
      has_a_choice(board, loft, pigeons[i])
    }

    filter_same(
      ninths,
      hole => needs.any(need => board.has(need.mark(hole))),
      hole => pigeons.any(pigeon => board.is_penciled(loft.mark(pigeon, hole))),
    )
  }

  if holes.size != pigeons.size { return none }
  pattern = Pattern { needs, targets: holes.map(hole => hole_need(loft, hole)) }
  prove every mark: Mark {
    if board.is_tidy() {
      pattern.crosses_out(board, mark) == leave_no_room(board, mark, loft, pigeons)
    }
  } by {
    prove every i in 0..pigeons.size { has_only_pencil_marks(board, loft, pigeons[i]) } by {
      has_a_choice(board, loft, pigeons[i])
    }

    crowds_out(board, pattern, loft, pigeons, holes, mark)
  }

  pattern
}
