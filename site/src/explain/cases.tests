import ../rules/drawn { Kind, draw }
import ../rules/grid { Square }
import ../rules/helpers { puzzle_of }
import ../rules/puzzles
import ../rules/review { review }
import ../rules/trim { trim }
import ../rules/verdict { fewest_clues }

fn shows_ruling_out(picture: Picture, mark: Mark, gone: Mark) -> Bool {
  clash(mark, gone)
    and (mark.square == gone.square or picture.links.has(Link { from: mark.square, to: gone }))
}

// This looks at the pictures, which is past where the proofs end.
fn expect_true_pictures(puzzle: Puzzle, replay: Replay, solution: Puzzle) {
  for i, step in replay.steps {
    for shown in step_picture(puzzle, replay, i).squares {
      right = solution.cells[shown.square].digit()
      standing = shown.marks.filter(mark => mark.role is :bystander | :option | :chain_end)
      expect shown.written?.digit == right or standing.any(mark => right == mark.digit)
    }

    if step.deduction.placed is not none { continue }
    right_cases =
      cases_of(step).count(marks => marks.all(it => solution.cells[it.square].digit() == it.digit))
    expect right_cases == 1
    for marks in cases_of(step) {
      picture = case_picture(puzzle, replay, i, marks)
      expect picture.squares.count(it => it.written?.ink == :supposed) == marks.size
      for gone in step.deduction.crossed_out(replay.boards[i]) {
        expect marks.any(mark => shows_ruling_out(picture, mark, gone))
      }
    }
  }
}

fn expect_true_replays(puzzle: Puzzle, solution: Puzzle, target: Square) {
  whole = review(puzzle).replay else panic("it has a solution")
  expect_true_pictures(puzzle, whole, solution)
  if trim(whole, target) is some(trimmed) { expect_true_pictures(puzzle, trimmed.replay, solution) }
}

test "with clues added or missing, no picture loses a digit of the solution" (
  pick: u8,
  toggled: List<Square>,
  target: Square,
) {
  set_time_limit(120s)
  known = puzzles.picked(pick)
  puzzle = known.with_toggled(toggled)
  if puzzle.clue_count() < fewest_clues { return }
  expect_true_replays(puzzle, puzzle_of(known.solution), target)
}

test "no picture of a drawn puzzle loses a digit of the solution" (
  seed: u64,
  kind: Kind,
  target: Square,
) {
  set_time_limit(120s)
  drawn = draw(seed, kind)
  solution = puzzle_of(drawn.solution.digits.map(it => "{it}").join(""))
  expect_true_replays(drawn.puzzle(), solution, target)
}
