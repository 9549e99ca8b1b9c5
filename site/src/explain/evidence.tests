import ../rules/drawn { Kind, draw }
import ../rules/helpers { at, grid_of }
import ../rules/puzzles
import ../rules/replay { solve }
import ../rules/trim { trim }

test "a hidden single's witnesses are the digits that corner it" {
  cornered = "......... ...1..... ......1.. .1....... ......... .......1. ..1......"
  evidence = evidence_for(solve(Board(grid_of(cornered))), 0)
  expect evidence.witnesses.map(it => it.square).sorted()
    == ["D2", "G3", "B4", "C7"].map(name => at(name))
  expect evidence.erased.is_empty() and evidence.builds_on.is_empty()
}

fn expect_accounted_for(replay: Replay) {
  for i, step in replay.steps {
    (board, evidence) = (replay.boards[i], evidence_for(replay, i))
    for mark in step.deduction.relies_on {
      is_blocked = evidence.witnesses.any(it => witness_at(board, it.square, [mark]) is not none)
      expect is_blocked or evidence.erased.has(mark) or not board.is_open(mark.square)
    }
  }
}

test "every option that a step lacks is accounted for by something on the board" {
  set_time_limit(120s)
  whole = solve(Board(grid_of(each(puzzles.all).clues)))
  expect_accounted_for(whole)
  for square in all_squares {
    if trim(whole, square) is some(trimmed) { expect_accounted_for(trimmed.replay) }
  }
}

test "every option that a drawn puzzle's step lacks is accounted for on the board" (
  seed: u64,
  kind: Kind,
  target: Square,
) {
  set_time_limit(120s)
  whole = solve(Board(draw(seed, kind).clues))
  expect_accounted_for(whole)
  if trim(whole, target) is some(trimmed) { expect_accounted_for(trimmed.replay) }
}

test "the steps that one builds on are all that it needs directly" {
  replay = solve(Board(grid_of(each(puzzles.all).clues)))
  for i, step in replay.steps {
    var board = copy replay.start()
    for earlier in evidence_for(replay, i).builds_on {
      board = replay.steps[earlier].deduction.applied_to(board)
    }

    expect step.deduction.follows_from(board)
  }
}
