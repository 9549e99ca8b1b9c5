// These rest on one idea: crossing out more marks never stops a step from following.
part of trim

spec fn narrows_to(wide: Board, narrow: Board) -> Bool {
  every mark: Mark {
    if narrow.has(mark) { wide.has(mark) }
  }
}

proof fn still_follows(wide: Board, narrow: Board, steps: [Step], route: [Int]) {
  require narrows_to(wide, narrow) and are_in(route, steps)
  claim if can_follow(wide, steps, route) { can_follow(narrow, steps, route) }

  if route.first() is some(next) {
    // Fewer marks mean fewer rivals.
    prove if can_take(wide, steps[next]) { can_take(narrow, steps[next]) }
    still_follows(
      board_after_step(wide, steps[next]),
      board_after_step(narrow, steps[next]),
      steps,
      route[1..],
    )
  }
}

proof fn had_no_spare(wide: Board, narrow: Board, steps: [Step], route: [Int]) {
  require narrows_to(wide, narrow) and are_in(route, steps)
  claim if has_no_spare(narrow, steps, route) { has_no_spare(wide, steps, route) }

  if route.first() is some(next) {
    still_follows(wide, narrow, steps, route[1..])
    had_no_spare(
      board_after_step(wide, steps[next]),
      board_after_step(narrow, steps[next]),
      steps,
      route[1..],
    )
  }
}

// If the last step could be taken sooner, the one before it would be spare.
proof fn stops_in_time(board: Board, steps: [Step], route: [Int]) {
  require has_no_spare(board, steps, route) and are_in(route, steps)
  claim if route.size > 1 { not can_take(board, steps[route[route.size - 1]]) }

  if route.size > 2 {
    stops_in_time(board_after_step(board, steps[route[0]]), steps, route[1..])
  }
}

proof fn can_take_what_follows(board: Board, step: Step) {
  require step.deduction.follows_from(board)
  claim can_take(board, step)

  if step.deduction.placed is some(mark) {
    prove board.leaves_only(mark, step.deduction.reasons[0].need)
    forced_if_no_rival(board, mark)
  }
}

proof fn excerpt_follows(board: Board, steps: [Step], route: [Int]) {
  require are_in(route, steps)
  require every mark: Mark {
    if rely_on(steps, route, mark) { not board.has(mark) }
  }

  claim can_follow(board, steps, route)

  if route.first() is some(next) {
    can_take_what_follows(board, steps[next])
    excerpt_follows(board_after_step(board, steps[next]), steps, route[1..])
  }
}

proof fn one_more_follows(board: Board, steps: [Step], route: [Int], last: Int, longer: [Int]) {
  require longer == route + [last] and are_in(route, steps) and 0 <= last < steps.size
  require can_follow(board, steps, route)
  require can_take(board_after_route(board, steps, route), steps[last])
  claim can_follow(board, steps, longer)
  claim board_after_route(board, steps, longer)
    == board_after_step(board_after_route(board, steps, route), steps[last])

  if route.first() is some(next) {
    one_more_follows(board_after_step(board, steps[next]), steps, route[1..], last, longer[1..])
  }
}

proof fn forced_if_no_rival(board: Board, mark: Mark) {
  claim (board.need_forcing(mark) is not none) == has_no_rival(board, mark)
}

proof fn justified_steps_follow(board: Board, shown: [Step], steps: [Step], route: [Int]) {
  require are_in(route, steps) and shown.size == route.size
  require every i in 0..shown.size { stands_for(shown[i], steps[route[i]]) }
  claim are_justified(shown, board) == can_follow(board, steps, route)

  if route.first() is some(next) {
    justified_steps_follow(board_after_step(board, steps[next]), shown[1..], steps, route[1..])
  }
}
