// A single stays one until it's placed. So in whatever order the whole replay takes them, it has
// placed all that singles can reach by the time that they run out.
part of trim

spec fn is_placed_by_singles(mark: Mark, whole: Replay) -> Bool {
  any i in 0..whole.steps.size {
    whole.steps[i].deduction.placed == mark and has_only_singles(whole.steps[..i + 1])
  }
}

proof fn places_by_singles(whole: Replay, run: [Mark]) {
  require is_by_the_book(whole) and whole.start().is_solvable()
  require are_singles_in_turn(run, whole.start())
  claim every mark in run { is_placed_by_singles(mark, whole) }

  singles = whole.steps.find_where(step => step.deduction.placed is none) else whole.steps.size
  stuck = whole.boards[singles]

  // The whole replay only stops, or takes a harder step, when no single is left.
  prove every mark: Mark { not is_single(stuck, mark) }
  keeps_what_is_done(whole, 0, singles)
  has_the_whole_run(whole.start(), stuck, run)
}

proof fn keeps_what_is_done(whole: Replay, from: Int, to: Int) {
  require 0 <= from <= to <= whole.steps.size
  claim narrows_to(whole.boards[from], whole.boards[to])
  claim every mark: Mark {
    if whole.boards[from].is_open(mark.square)
        and whole.boards[to].digits[mark.square] == mark.digit {
      any i in from..to { whole.steps[i].deduction.placed == mark }
    }
  }

  if from < to { keeps_what_is_done(whole, from, to - 1) }
}

proof fn has_the_whole_run(board: Board, stuck: Board, run: [Mark]) {
  require board.is_tidy() and are_singles_in_turn(run, board) and narrows_to(board, stuck)
  require stuck.is_tidy()
    and stuck.is_solvable()
    and every mark: Mark { not is_single(stuck, mark) }
  claim every mark in run {
    board.is_open(mark.square) and stuck.digits[mark.square] == mark.digit
  }

  if run.first() is some(first) {
    a_single_has_no_rival(board, first)
    prove every solution: Solution {
      if stuck.allows(solution) { solution.has(first) }
    } by {
      no_rival_is_right(stuck, first, solution)
    }

    // It's still possible and has no rival, so it would be a single there if it weren't written.
    prove stuck.digits[first.square] == first.digit
    has_the_whole_run(board.with_placed(first), stuck, run[1..])
  }
}

proof fn no_rival_is_right(board: Board, mark: Mark, solution: Solution) {
  require board.allows(solution) and has_no_rival(board, mark)
  claim solution.has(mark)

  forced_if_no_rival(board, mark)
  if board.need_forcing(mark) is some(need) { options_are_exact(board, need) }
}

proof fn still_go_on(some_of: [HeadStart], all: [HeadStart], head_start: HeadStart, steps: [Step]) {
  require go_on_from(some_of, head_start, steps) and every it in some_of { all.has(it) }
  claim go_on_from(all, head_start, steps)
}

proof fn some_head_start_leads_to(
  whole: Replay,
  head_starts: [HeadStart],
  from: HeadStart,
  run: [Mark],
  goal: Int,
) {
  require are_all_head_starts(head_starts, whole) and head_starts.has(from) and from.board.is_tidy()
  require are_singles_in_turn(run, from.board) and 1 <= run.size <= 3 - from.route.size
  require every mark in run { is_placed_by_singles(mark, whole) }
  require 0 <= goal < whole.steps.size and whole.steps[goal].deduction.placed == run.last()
  claim any head_start in head_starts {
    head_start.route.size == from.route.size + run.size - 1
      and can_take(head_start.board, whole.steps[goal])
  }

  a_single_has_no_rival(from.board, run[0])
  if run.size == 1 { return }
  step = whole.steps.first_where(it => it.deduction.placed == run[0]) else never
  prove go_on_with(head_starts, from, step) and can_take(from.board, step)
  next = head_starts.first_where(
    it => it.route.size == from.route.size + 1 and it.board == board_after_step(from.board, step)
  ) else never
  some_head_start_leads_to(whole, head_starts, next, run[1..], goal)
}
