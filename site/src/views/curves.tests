import ../explain/lighting { step_picture }
import ../rules/drawn { Kind, draw }
import ../rules/review { review }

test "a chain's lines run from mark to mark, in order, and each is long enough to see" (
  seed: u64,
  kind: Kind,
) {
  set_time_limit(120s)
  puzzle = draw(seed, kind).puzzle()
  replay = review(puzzle).replay else panic("it has a solution")
  for position, step in replay.steps {
    marks = step.deduction.chain.flat_map(it => [it.first, it.second])
    curves = curves_of(step_picture(puzzle, replay, position))
    expect curves.size == max(marks.size - 1, 0)
    for i, curve in curves {
      expect curve.strand.bond == if i % 2 == 0 { :either_or } else { :clash }
      expect distance(curve.start, spot_of(marks[i])) < 16.0
      expect distance(curve.end, spot_of(marks[i + 1])) < 16.0
      expect curve.points().size > 8

      // The page has a margin of more than a quarter of a square.
      expect curve.points().all(it => -25.0 < it.0 < 925.0 and -25.0 < it.1 < 925.0)
    }
  }
}
