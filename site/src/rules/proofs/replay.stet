// A solve ends because each step fills a square or crosses out a mark, and none undoes either.
part of replay

spec fn work_left(board: Board) -> Int {
  all_squares.count(square => board.is_open(square)) + all_marks.count(mark => board.has(mark))
}

proof fn news_is_progress(deduction: Deduction, board: Board) {
  require deduction.is_news(board)
  claim work_left(deduction.applied_to(board)) < work_left(board)

  after = deduction.applied_to(board)
  count_falls(all_marks, mark => board.has(mark), mark => after.has(mark))
  if deduction.placed is some(mark) {
    is_listed(mark)
  } else {
    gone = deduction.crossed_out(board)[0]
    is_listed(gone)
  }
}

proof fn stays_tidy(step: Step, board: Board) {
  claim if board.is_tidy() and step.is_easiest_on(board) {
    step.deduction.applied_to(board).is_tidy()
  }
}

pub proof fn fills_once(replay: Replay, at: Int) {
  require 0 <= at < replay.steps.size
  claim if is_by_the_book(replay) and replay.steps[at].deduction.placed is some(mark) {
    every i in 0..replay.steps.size {
      if replay.steps[i].fills(mark.square) { i == at }
    }
  }

  if is_by_the_book(replay) and replay.steps[at].deduction.placed is some(mark) {
    prove every i in 0..replay.steps.size {
      if replay.steps[i].fills(mark.square) { replay.boards[i].is_open(mark.square) }
    }

    prove every i in 0..replay.steps.size {
      if replay.steps[i].fills(mark.square) { i == at }
    } by {
      if i != at { stays_filled(replay, mark.square, min(i, at), max(i, at)) }
    }
  }
}

proof fn stays_filled(replay: Replay, square: Square, at: Int, later: Int) {
  require 0 <= at < later <= replay.steps.size and replay.steps[at].fills(square)
  claim not replay.boards[later].is_open(square)

  if later > at + 1 { stays_filled(replay, square, at, later - 1) }
}
