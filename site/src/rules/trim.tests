import ./board { Board }
import ./drawn { Kind, draw }
import ./grid { all_squares }
import ./helpers { at, grid_of }
import ./puzzles
import ./replay { solve }
import ./textbook { single_for }

// The whole replay finds that I1 is 9, that A2 is 7, and only then that I9 is 8. But I9 is the only
// place for 8 in its column from the start.
const two_threads =
  "12345678. .89123456 ........1 ........2 ........3 ........4 ........5 ........7"

test "a square's replay leaves out the steps that it doesn't need" {
  whole = solve(Board(grid_of(two_threads)))
  trimmed = trim(whole, at("I9")) else panic("it's reached")
  expect trimmed.replay.steps.map(step => step.deduction.placed?.square) == [at("I9")]
  expect trimmed.replay.end().is_open(at("A2")) and not whole.end().is_open(at("A2"))
}

test "a square that's given, or is never reached, has no replay" {
  expect trim(solve(Board(grid_of(two_threads))), at(each("A1", "E5"))) is none
}

// Whether each step finds exactly the options that its explanation speaks of.
fn reads_true(start: Board, steps: [Step]) -> Bool {
  var board = copy start
  for step in steps {
    if step.deduction.reasons.any(it => board.options(it.need) != it.options) { return false }
    if not step.deduction.is_news(board) { return false }
    board = step.deduction.applied_to(board)
  }

  true
}

test "every square's replay stands by itself, and has no step to spare" {
  set_time_limit(120s)
  whole = solve(Board(grid_of(each(puzzles.all).clues)))
  for square in 0..81 {
    steps = (trim(whole, square) else continue).replay.steps
    expect reads_true(whole.start(), steps)
    for dropped in 0..steps.size - 1 {
      expect not reads_true(whole.start(), steps[..dropped] + steps[dropped + 1..])
    }
  }
}

fn singles_on(board: Board) -> List<Mark> { all_squares.filter_map(it => single_for(board, it)) }

fn with_placed(take board: Board, marks: [Mark]) -> Board {
  for mark in marks { board.place(mark) }
  board
}

fn after_all_singles(board: Board) -> Board {
  singles = singles_on(board)
  if singles.is_empty() { board } else { after_all_singles(with_placed(board, singles)) }
}

// The fewest singles that fill each square, from trying every run of up to `limit` of them.
fn fewest_singles(board: Board, limit: Int) -> Map<Square, Int> {
  singles = singles_on(board)
  var fewest = Map.of(singles, mark => (mark.square, 1))
  if limit == 1 { return fewest }
  for mark in singles {
    for square, count in fewest_singles(with_placed(board, [mark]), limit - 1) {
      fewest[square] = min(count + 1, fewest.get(square) else limit)
    }
  }

  fewest
}

// Whether the steps can be taken in turn, if any single for the same square will do for a single.
fn can_be_taken(take board: Board, steps: [Step]) -> Bool {
  for step in steps {
    if step.deduction.placed is some(mark) {
      if single_for(board, mark.square) != mark { return false }
      board.place(mark)
    } else {
      if step.deduction.reasons.any(it => board.options(it.need) != it.options) { return false }
      board = step.deduction.applied_to(board)
    }
  }

  true
}

fn expect_only_needed_steps(whole: Replay, trimmed: Trimmed, square: Square) {
  steps = trimmed.replay.steps
  expect reads_true(whole.start(), steps) and can_be_taken(whole.start(), steps)
  for i, step in steps {
    (board, is_last) = (trimmed.replay.boards[i], i == steps.size - 1)
    expect (single_for(board, square) is not none) == is_last and step.fills(square) == is_last
    expect is_last or not can_be_taken(board, steps[i + 1..])
    if step.deduction.placed is some(mark) {
      has_several = board.candidates(mark.square).size > 1
      expect step.technique == if has_several { :hidden_single } else { :naked_single }
      expect step.deduction.houses().size == if has_several { 1 } else { 0 }
      expect trimmed.replay.boards[i + 1] == with_placed(board, [mark])
    } else {
      expect step == whole.steps[trimmed.origins[i]]
    }
  }
}

fn expect_nothing_given_away(start: Board) {
  (whole, fewest, by_singles) = (solve(start), fewest_singles(start, 3), after_all_singles(start))
  for square in all_squares.filter(it => start.is_open(it)) {
    found = trim(whole, square)
    expect (found is none) == whole.end().is_open(square)
    trimmed = found else continue
    expect_only_needed_steps(whole, trimmed, square)

    steps = trimmed.replay.steps
    expect steps.any(step => step.deduction.placed is none) == by_singles.is_open(square)
    if fewest.get(square) is some(count) { expect steps.size == count }
    expect steps.size <= steps_behind(whole, trimmed.origins[steps.size - 1]).size
  }
}

test "no square of a test puzzle gives away more than it needs" {
  set_time_limit(120s)
  expect_nothing_given_away(Board(grid_of(each(puzzles.all).clues)))
}

test "with clues added or missing, no square gives away more than it needs" (
  pick: u8,
  toggled: List<Square>,
) {
  set_time_limit(120s)
  expect_nothing_given_away(Board(puzzles.picked(pick).with_toggled(toggled).clues()))
}

test "no square of a drawn puzzle gives away more than it needs" (seed: u64, kind: Kind) {
  set_time_limit(120s)
  expect_nothing_given_away(Board(draw(seed, kind).clues))
}

test "a square that's reached before the first chain has the replay that it would without chains" (
  seed: u64,
  kind: Kind,
) {
  set_time_limit(120s)
  whole = solve(Board(draw(seed, kind).clues))
  first_chain = whole.steps.find_where(step => not step.deduction.chain.is_empty()) else return
  var before = Replay(whole.start())
  for step in whole.steps[..first_chain] { before.add(step) }
  for square in all_squares.filter(it => not before.end().is_open(it)) {
    expect trim(whole, square) == trim(before, square)
  }
}
