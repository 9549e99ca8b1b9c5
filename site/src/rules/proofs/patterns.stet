// Each kind of pattern crosses out just the marks that its technique's definition names.
part of patterns

proof fn locked_by_options(board: Board, digit: Digit, house: House, other: House) {
  require board.is_tidy()

  spec places = board.options(:home_in(house, digit))
  claim is_locked(board, digit, house, other)
    == (places.size >= 2 and every mark in places { other.has(mark.square) })

  options_are_exact(board, :home_in(house, digit))
  several_options(board, :home_in(house, digit))
  prove every mark: Mark {
    is_place(board, mark, digit, house)
      == (Need.home_in(house, digit).is_met_by(mark) and board.is_penciled(mark))
  }
}

proof fn locks_out(
  board: Board,
  pattern: Pattern,
  digit: Digit,
  house: House,
  other: House,
  mark: Mark,
) {
  require board.is_tidy() and is_locked(board, digit, house, other)
  require pattern.needs == [Need.home_in(house, digit)]
    and pattern.targets == [Need.home_in(other, digit)]
  claim pattern.crosses_out(board, mark)
    == (mark.digit == digit and is_locked_out(board, mark, house, other))

  options_are_exact(board, :home_in(house, digit))
  locked_by_options(board, digit, house, other)
  prove pattern.aims_at(mark)
    == (pattern.targets[0].is_met_by(mark) and not pattern.needs[0].is_met_by(mark))
  prove every way: List<Mark> {
    if pattern.can_be_met_by(way, board) and pattern.aims_at(mark) { clash(way[0], mark) }
  }
}
