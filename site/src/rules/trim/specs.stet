// The terms in which the claims about trimming are stated. Those about a square's replay come
// first, then those about routes, and then those about head starts.
part of trim

spec fn is_excerpt(part: [Step], whole: [Step], positions: [Int]) -> Bool {
  part.size == positions.size
    and (are_ordered_within(positions, 0, whole.size) or has_only_singles(part))
    and every i in 0..part.size { stands_for(part[i], whole[positions[i]]) }
}

spec fn stands_for(step: Step, original: Step) -> Bool {
  if original.deduction.placed is some(mark) {
    step.deduction.placed == mark
  } else {
    step == original
  }
}

spec fn has_only_singles(steps: [Step]) -> Bool {
  every step in steps { step.deduction.placed is not none }
}

// Any single will do for a square. A pattern must have no options but those that it speaks of.
spec fn is_justified(step: Step, board: Board) -> Bool {
  if step.deduction.placed is some(mark) { return has_no_rival(board, mark) }
  every reason in step.deduction.reasons {
    every mark: Mark { not (reason.leaves_out(mark) and board.has(mark)) }
  }
}

spec fn are_justified(steps: [Step], board: Board) -> Bool {
  first = steps.first() else return true
  is_justified(first, board) and are_justified(steps[1..], board_after_step(board, first))
}

// A single is hidden if its square could still hold some other digit, and naked if not.
spec fn is_rightly_named(step: Step, board: Board) -> Bool {
  mark = step.deduction.placed else return true
  step.technique
    == if board.leaves_only(mark, :digit_for(mark.square)) { :naked_single } else { :hidden_single }
}

// Any chain is one on this board, and each square or house that it names has just those two marks.
spec fn has_its_chain(deduction: Deduction, board: Board) -> Bool {
  chain = deduction.chain
  chain.is_empty()
    or (is_chain(board, chain)
      and every k in 0..chain.size { board.leaves_two(chain[k], deduction.reasons[k].need) })
}

spec fn are_in(route: [Int], steps: [Step]) -> Bool {
  every position in route { 0 <= position < steps.size }
}

spec fn are_ordered_within(positions: [Int], from: Int, to: Int) -> Bool {
  (every position in positions { from <= position < to })
    and every i in 1..positions.size { positions[i - 1] < positions[i] }
}

spec fn picks_only_singles(route: [Int], steps: [Step]) -> Bool {
  every position in route { steps.get(position)?.deduction.placed is not none }
}

spec fn has_no_spare(board: Board, steps: [Step], route: [Int]) -> Bool {
  if route.size <= 1 { return true }
  are_in(route, steps)
    and not can_follow(board, steps, route[1..])
    and has_no_spare(board_after_step(board, steps[route[0]]), steps, route[1..])
}

spec fn board_after_route(board: Board, steps: [Step], route: [Int]) -> Board {
  next = route.first() else return board
  step = steps.get(next) else return board
  board_after_route(board_after_step(board, step), steps, route[1..])
}

// Whether the steps at these positions need the mark to be gone before they begin.
spec fn rely_on(steps: [Step], positions: [Int], mark: Mark) -> Bool {
  first = positions.first() else return false
  step = steps.get(first) else return false
  step.deduction.relies_on.has(mark)
    or (not step.deduction.rules_out.has(mark) and rely_on(steps, positions[1..], mark))
}

spec fn removes(step: Step, mark: Mark) -> Bool {
  if step.deduction.placed is some(placed) {
    clash(placed, mark)
  } else {
    step.deduction.rules_out.has(mark)
  }
}

spec fn is_head_start(head_start: HeadStart, whole: Replay) -> Bool {
  picks_only_singles(head_start.route, whole.steps)
    and can_follow(whole.start(), whole.steps, head_start.route)
    and head_start.board == board_after_route(whole.start(), whole.steps, head_start.route)
}

spec fn are_shortest_first(head_starts: [HeadStart]) -> Bool {
  every later in 0..head_starts.size {
    every earlier in 0..later {
      head_starts[earlier].route.size <= head_starts[later].route.size
    }
  }
}

spec fn are_all_head_starts(head_starts: [HeadStart], whole: Replay) -> Bool {
  head_starts.first() is some(empty)
    and empty.route.is_empty()
    and empty.board == whole.start()
    and every head_start in head_starts {
      if head_start.route.size < 2 { go_on_from(head_starts, head_start, whole.steps) }
    }
}

spec fn go_on_from(head_starts: [HeadStart], head_start: HeadStart, steps: [Step]) -> Bool {
  opaque

  every step in steps { go_on_with(head_starts, head_start, step) }
}

// If the step could come next in the head start, one of the others takes it there.
spec fn go_on_with(head_starts: [HeadStart], head_start: HeadStart, step: Step) -> Bool {
  if step.deduction.placed is some(mark)
      and head_start.board.is_open(mark.square)
      and can_take(head_start.board, step) {
    any longer in head_starts {
      longer.route.size == head_start.route.size + 1
        and longer.board == board_after_step(head_start.board, step)
    }
  }
}
