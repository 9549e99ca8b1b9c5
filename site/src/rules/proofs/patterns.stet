// Each kind of pattern crosses out just the marks that its technique's definition names.
part of patterns

proof fn locked_by_options(board: Board, digit: Digit, house: House, other: House) {
  require board.is_tidy()

  spec places = board.options(:home_in(house, digit))
  claim is_locked(board, digit, house, other)
    == (places.size >= 2 and every mark in places { other.has(mark.square) })

  options_are_exact(board, :home_in(house, digit))
  several_options(board, :home_in(house, digit))
}

proof fn locks_out(
  board: Board,
  pattern: Pattern,
  digit: Digit,
  house: House,
  other: House,
  mark: Mark,
) {
  require board.is_tidy() and is_locked(board, digit, house, other)
  require pattern.needs == [Need.home_in(house, digit)]
    and pattern.targets == [Need.home_in(other, digit)]
  claim pattern.crosses_out(board, mark)
    == (mark.digit == digit and is_locked_out(board, mark, house, other))

  // Whichever place the digit takes, it's in the other house too, and so clashes with the mark.
  prove every way: List<Mark> {
    if pattern.can_be_met_by(way, board) and pattern.aims_at(mark) { clash(way[0], mark) }
  }
}

// A pigeon's mark for a hole meets the needs of that pigeon and that hole, and of no others.
proof fn loft_is_a_table(loft: Loft, pigeon: Ninth, hole: Ninth) {
  spec mark = loft.mark(pigeon, hole)
  claim pigeon_need(loft, pigeon).mark(hole) == mark and hole_need(loft, hole).mark(pigeon) == mark
  claim hole_need(loft, hole).is_met_by(mark)
  claim every other: Ninth {
    pigeon_need(loft, other).is_met_by(mark) == (other == pigeon)
  }

  claim every other: Ninth { other == pigeon or clash(loft.mark(other, hole), mark) }
}

spec fn has_only_pencil_marks(board: Board, loft: Loft, pigeon: Ninth) -> Bool {
  every hole: Ninth {
    board.has(pigeon_need(loft, pigeon).mark(hole)) == board.is_penciled(loft.mark(pigeon, hole))
  }
}

proof fn has_a_choice(board: Board, loft: Loft, pigeon: Ninth) {
  require board.is_tidy()
  require board.option_count(pigeon_need(loft, pigeon)) >= 2 or hole_count(board, loft, pigeon) >= 2
  claim has_only_pencil_marks(board, loft, pigeon)
  claim board.option_count(pigeon_need(loft, pigeon)) == hole_count(board, loft, pigeon)

  need = pigeon_need(loft, pigeon)
  prove every hole: Ninth { need.mark(hole) == loft.mark(pigeon, hole) }

  if ninths.first_where(hole => board.is_penciled(loft.mark(pigeon, hole))) is some(hole) {
    options_are_penciled(board, need, need.mark(hole))
  } else {
    count_range(ninths, hole => board.is_penciled(loft.mark(pigeon, hole)))
    options_are_counted(board, need)
    several_options(board, need)
  }

  count_same(
    ninths,
    slot => board.has(need.mark(slot)),
    hole => board.is_penciled(loft.mark(pigeon, hole)),
  )
}

// No pigeon of a set has more holes than the whole set, so none is overlooked for having too many.
proof fn narrow_enough(board: Board, loft: Loft, pigeons: [Ninth], pigeon: Ninth) {
  require board.is_tidy() and pigeons.has(pigeon)

  spec count = board.option_count(pigeon_need(loft, pigeon))
  claim (2 <= count <= holes_of(board, loft, pigeons).size)
    == (hole_count(board, loft, pigeon) >= 2)

  if count >= 2 or hole_count(board, loft, pigeon) >= 2 { has_a_choice(board, loft, pigeon) }
  count_falls(
    ninths,
    hole => pigeons.any(it => board.is_penciled(loft.mark(it, hole))),
    hole => board.is_penciled(loft.mark(pigeon, hole)),
  )
}

spec fn is_set(pattern: Pattern, loft: Loft, pigeons: [Ninth], holes: [Ninth]) -> Bool {
  is_rising(pigeons)
    and pattern.needs.size == pigeons.size
    and pattern.targets.size == pigeons.size
    and holes.size == pigeons.size
    and every i in 0..pigeons.size {
      pattern.needs[i] == pigeon_need(loft, pigeons[i])
        and pattern.targets[i] == hole_need(loft, holes[i])
    }
}

proof fn crowds_out(
  board: Board,
  pattern: Pattern,
  loft: Loft,
  pigeons: [Ninth],
  holes: [Ninth],
  mark: Mark,
) {
  require is_set(pattern, loft, pigeons, holes) and holes == holes_of(board, loft, pigeons)
  require every i in 0..pigeons.size { has_only_pencil_marks(board, loft, pigeons[i]) }
  claim pattern.crosses_out(board, mark) == leave_no_room(board, mark, loft, pigeons)

  prove every i in 0..holes.size {
    if pattern.targets[i].is_met_by(mark) and pattern.aims_at(mark) and board.is_penciled(mark) {
      leave_no_room(board, mark, loft, pigeons)
    }
  } by {
    other = pattern.targets[i].slot_of(mark)
    loft_is_a_table(loft, other, holes[i])
    prove mark == loft.mark(other, holes[i]) and not pigeons.has(other)
  }

  prove every other in 0..9 {
    every hole in holes {
      if not pigeons.has(other) and mark == loft.mark(other, hole) and board.is_penciled(mark) {
        pattern.crosses_out(board, mark)
      }
    }
  } by {
    loft_is_a_table(loft, other, hole)
    prove pattern.aims_at(mark)
    prove every way: List<Mark> {
      if pattern.can_be_met_by(way, board) {
        any chosen in way { clash(chosen, mark) }
      }
    } by {
      takes_every_hole(board, pattern, loft, pigeons, holes, way, hole)
    }
  }
}

proof fn takes_every_hole(
  board: Board,
  pattern: Pattern,
  loft: Loft,
  pigeons: [Ninth],
  holes: [Ninth],
  way: [Mark],
  hole: Ninth,
) {
  require is_set(pattern, loft, pigeons, holes) and holes == holes_of(board, loft, pigeons)
  require every i in 0..pigeons.size { has_only_pencil_marks(board, loft, pigeons[i]) }
  require pattern.can_be_met_by(way, board) and holes.has(hole)
  claim any i in 0..way.size { way[i] == loft.mark(pigeons[i], hole) }

  taken = range_list(0, way.size).map(i => pattern.needs[i].slot_of(way[i]))
  prove every i in 0..way.size {
    way[i] == loft.mark(pigeons[i], taken[i]) and holes.has(taken[i])
  } by {
    prove ninths[taken[i]] == taken[i] and board.is_penciled(loft.mark(pigeons[i], taken[i]))
  }

  prove every i in 0..way.size {
    every k in 0..i { taken[k] != taken[i] }
  } by {
    loft_is_a_table(loft, pigeons[i], taken[i])
  }

  pigeonhole(taken, it => it, holes)
}

spec fn has_two(board: Board, square: Square) -> Bool {
  any a: Digit {
    any b: Digit { has_just(board, square, a, b) }
  }
}

spec fn are_the_pairs(squares: [Square], board: Board) -> Bool {
  is_rising(squares)
    and if board.is_tidy() {
      every square: Square { squares.has(square) == has_two(board, square) }
    }
}

spec fn is_in_both(board: Board, digit: Digit, a: Square, b: Square) -> Bool {
  board.is_penciled(Mark { square: a, digit }) and board.is_penciled(Mark { square: b, digit })
}

spec data YWing { pivot: Square, first: Square, second: Square, x: Digit, y: Digit, z: Digit }

proof fn wings_cross_out(board: Board, pattern: Pattern, wing: YWing, mark: Mark) {
  require wing.first != wing.second and not sees(wing.first, wing.second)
  require sees(wing.pivot, wing.first) and sees(wing.pivot, wing.second)
  require has_just(board, wing.pivot, wing.x, wing.y)
  require has_just(board, wing.first, wing.x, wing.z)
    and has_just(board, wing.second, wing.y, wing.z)
  require pattern.needs
    == [Need.digit_for(wing.pivot), :digit_for(wing.first), :digit_for(wing.second)]
  require pattern.aims_at(mark)
    == (mark.digit == wing.z and sees(mark.square, wing.first) and mark.square != wing.pivot)
  claim pattern.crosses_out(board, mark)
    == is_between_wings(board, mark, wing.pivot, wing.first, wing.second)

  YWing { pivot, first, second, x, y, z } = wing
  (in_first, in_second) = (Mark { square: first, digit: z }, Mark { square: second, digit: z })

  // Whichever digit the pivot has, one wing is left with z.
  prove every way: List<Mark> {
    if pattern.can_be_met_by(way, board) { way[1] == in_first or way[2] == in_second }
  }

  // In this way only the second wing has z, so a mark that goes has to see that wing too.
  other_way: List<Mark> = [
    Mark { square: pivot, digit: y },
    Mark { square: first, digit: x },
    in_second,
  ]
  prove pattern.can_be_met_by(other_way, board)
}
