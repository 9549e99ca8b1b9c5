import ./board { Board }
import ./helpers { at, grid_of }
import ./puzzles
import ./replay { solve }

// I1 has to be 9, which leaves I9 an 8. A2 has to be 7, whatever happens to those.
const two_threads =
  "12345678. .89123456 ........1 ........2 ........3 ........4 ........5 ........7"

test "a square's replay leaves out the steps that it doesn't need" {
  whole = solve(Board(grid_of(two_threads)))
  trimmed = trim(whole, at("I9")) else panic("it's reached")
  expect trimmed.replay.steps.map(step => step.deduction.placed?.square) == [at("I1"), at("I9")]
  expect trimmed.replay.end().is_open(at("A2")) and not whole.end().is_open(at("A2"))
}

test "a square that's given, or is never reached, has no replay" {
  expect trim(solve(Board(grid_of(two_threads))), at(each("A1", "E5"))) is none
}

// Whether each step finds exactly the options that its explanation speaks of.
fn reads_true(start: Board, steps: [Step]) -> Bool {
  var board = copy start
  for step in steps {
    if step.deduction.reasons.any(it => board.options(it.need) != it.options) { return false }
    if not step.deduction.is_news(board) { return false }
    board = step.deduction.applied_to(board)
  }

  true
}

test "every square's replay stands by itself, and has no step to spare" {
  set_time_limit(120s)
  whole = solve(Board(grid_of(puzzles.all[each(0..5)].clues)))
  for square in 0..81 {
    steps = (trim(whole, square) else continue).replay.steps
    expect reads_true(whole.start(), steps)
    for dropped in 0..steps.size - 1 {
      expect not reads_true(whole.start(), steps[..dropped] + steps[dropped + 1..])
    }
  }
}
