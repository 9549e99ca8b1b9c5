// A solve ends because each step fills a square or crosses out a mark, and none undoes either.
part of replay

spec fn work_left(board: Board) -> Int {
  all_squares.count(square => board.is_open(square)) + all_marks.count(mark => board.has(mark))
}

proof fn news_is_progress(deduction: Deduction, board: Board) {
  require deduction.is_news(board)
  claim work_left(deduction.applied_to(board)) < work_left(board)

  after = deduction.applied_to(board)
  count_falls(all_squares, square => board.is_open(square), square => after.is_open(square))
  count_falls(all_marks, mark => board.has(mark), mark => after.has(mark))
  if deduction.placed is some(mark) {
    is_listed(mark)
    prove board.is_open(mark.square) and not after.is_open(mark.square)
  } else {
    gone = deduction.crossed_out(board)[0]
    is_listed(gone)
    prove board.has(gone) and not after.has(gone)
  }
}

proof fn stays_tidy(step: Step, board: Board) {
  claim if board.is_tidy() and step.is_easiest_on(board) {
    step.deduction.applied_to(board).is_tidy()
  }
}
