// A single stays one until it's placed. So in whatever order the whole replay takes them, it has
// placed all that singles can reach by the time that they run out.
part of trim

spec fn is_placed_by_singles(mark: Mark, whole: Replay) -> Bool {
  any i in 0..whole.steps.size {
    whole.steps[i].deduction.placed == mark and has_only_singles(whole.steps[..i + 1])
  }
}

proof fn places_by_singles(whole: Replay, run: [Mark]) {
  require is_by_the_book(whole) and whole.start().is_solvable()
  require are_singles_in_turn(run, whole.start())
  claim every mark in run { is_placed_by_singles(mark, whole) }

  singles = whole.steps.find_where(step => step.deduction.placed is none) else whole.steps.size
  stuck = whole.boards[singles]
  prove every mark: Mark { not is_single(stuck, mark) } by {
    prove not yields(:naked_single, stuck, mark) and not yields(:hidden_single, stuck, mark)
  }

  keeps_what_is_done(whole, 0, singles)
  has_the_whole_run(whole.start(), stuck, run)
}

proof fn keeps_what_is_done(whole: Replay, from: Int, to: Int) {
  require 0 <= from <= to <= whole.steps.size
  claim narrows_to(whole.boards[from], whole.boards[to])
  claim every mark: Mark {
    if whole.boards[from].is_open(mark.square)
        and whole.boards[to].digits[mark.square] == mark.digit {
      any i in from..to { whole.steps[i].deduction.placed == mark }
    }
  }

  if from < to { keeps_what_is_done(whole, from, to - 1) }
}

proof fn has_the_whole_run(board: Board, stuck: Board, run: [Mark]) {
  require board.is_tidy() and are_singles_in_turn(run, board) and narrows_to(board, stuck)
  require stuck.is_tidy()
    and stuck.is_solvable()
    and every mark: Mark { not is_single(stuck, mark) }
  claim every mark in run {
    board.is_open(mark.square) and stuck.digits[mark.square] == mark.digit
  }

  if run.first() is some(first) {
    a_single_has_no_rival(board, first)
    a_single_has_no_rival(stuck, first)
    prove has_no_rival(stuck, first)
    prove every solution: Solution {
      if stuck.allows(solution) { solution.has(first) }
    } by {
      no_rival_is_right(stuck, first, solution)
    }

    prove stuck.digits[first.square] == first.digit
    has_the_whole_run(board.with_placed(first), stuck, run[1..])
  }
}

proof fn no_rival_is_right(board: Board, mark: Mark, solution: Solution) {
  require board.allows(solution) and has_no_rival(board, mark)
  claim solution.has(mark)

  forced_if_no_rival(board, mark)
  if board.need_forcing(mark) is some(need) {
    options_are_exact(board, need)
    prove every option in board.options(need) { option == mark }
  }
}
