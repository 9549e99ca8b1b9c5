// A route lists the whole replay's steps that a square's replay takes, by their positions.
part of trim

// Which of the whole replay's steps to take, to end with the one at `goal`.
pub fn route_to(whole: Replay, goal: Int, head_starts: [HeadStart]) -> List<Int> {
  require whole.steps.get(goal)?.deduction.placed is not none
  proved require every head_start in head_starts { is_head_start(head_start, whole) }
  claim result.last() == goal and are_in(result, whole.steps)
  claim are_ordered_within(result, 0, goal + 1) or picks_only_singles(result, whole.steps)
  claim can_follow(whole.start(), whole.steps, result)
  claim has_no_spare(whole.start(), whole.steps, result)

  claim if are_shortest_first(head_starts) {
    every head_start in head_starts {
      if can_take(head_start.board, whole.steps[goal]) { result.size <= head_start.route.size + 1 }
    }
  }

  if head_starts.first_where(it => can_take(it.board, whole.steps[goal])) is some(head_start) {
    route = head_start.route + [goal]
    proof one_more_follows(whole.start(), whole.steps, head_start.route, goal, route)
    return without_spares(whole.start(), whole.steps, route)
  }

  behind = steps_behind(whole, goal)
  proof excerpt_follows(whole.start(), whole.steps, behind)
  without_spares(whole.start(), whole.steps, behind)
}

// The positions of the goal and of the steps that it needs, in order. It works backward, and keeps
// a step only if that's the earliest to cross out a mark that the kept steps still need gone.
fn steps_behind(whole: Replay, goal: Int) -> List<Int> {
  require 0 <= goal < whole.steps.size
  claim result.last() == goal and are_ordered_within(result, 0, goal + 1)
  claim every mark: Mark {
    if rely_on(whole.steps, result, mark) { not whole.start().has(mark) }
  }

  var kept: List<Int> = [goal], in_the_way = whole.steps[goal].deduction.relies_on
  for i in reverse 0..goal {
    invariant kept.last() == goal and are_ordered_within(kept, i, goal + 1)
    invariant every mark: Mark {
      if rely_on(whole.steps, kept, mark) { in_the_way.has(mark) }
    }

    invariant every mark in in_the_way { not whole.boards[i].has(mark) }

    if not in_the_way.any(mark => whole.boards[i].has(mark)) { continue }
    deduction = whole.steps[i].deduction
    in_the_way = deduction.relies_on + in_the_way.filter(mark => not deduction.rules_out.has(mark))
    kept = [i] + kept
  }

  kept
}

// Leaves out each step that the later ones can do without. They're thinned first, so that no step
// is kept for the sake of one that goes.
fn without_spares(board: Board, steps: [Step], route: [Int]) -> List<Int> {
  proved require are_in(route, steps) and can_follow(board, steps, route)
  claim can_follow(board, steps, result) and has_no_spare(board, steps, result)
  claim result.size <= route.size
  claim result.last() == route.last() and every position in result { route.has(position) }
  claim every from: Int {
    every to: Int {
      if are_ordered_within(route, from, to) { are_ordered_within(result, from, to) }
    }
  }

  if route.size <= 1 { return route }
  later = without_spares(board_after_step(board, steps[route[0]]), steps, route[1..])
  proof had_no_spare(board, board_after_step(board, steps[route[0]]), steps, later)
  if can_follow(board, steps, later) { later } else { [route[0]] + later }
}

fn can_follow(board: Board, steps: [Step], route: [Int]) -> Bool {
  proved require are_in(route, steps)

  next = route.first() else return true
  can_take(board, steps[next])
    and can_follow(board_after_step(board, steps[next]), steps, route[1..])
}

// For a step that fills a square, any single that fills it will do.
fn can_take(board: Board, step: Step) -> Bool {
  claim result == is_justified(step, board)

  if step.deduction.placed is some(mark) {
    proof forced_if_no_rival(board, mark)
    board.need_forcing(mark) is not none
  } else {
    step.deduction.follows_from(board)
  }
}

fn board_after_step(take board: Board, step: Step) -> Board {
  claim every mark: Mark {
    result.has(mark) == ((old board).has(mark) and not removes(step, mark))
  }

  mark = step.deduction.placed else return step.deduction.applied_to(board)
  board.with_placed(mark)
}
