import ../examples { Example }
import ../rules/board { Board }
import ../rules/drawn { Kind, draw }
import ../rules/replay { solve }
import ../rules/review { review }
import ../rules/trim { trim }

// What each square that's in reach takes, in reading order, if every step is argued just as the
// whole replay argues it.
fn ceilings(example: Example) -> List<Int> {
  match example {
    :half_done => [
      17, 8, 15, 7, 15, 13, 12, 14, 8, 12, 14, 11, 11, 3, 10, 2, 3, 10, 11, 9, 14, 10, 13, 6, 9, 10,
      13, 12, 12, 8, 16, 11, 11, 14,
    ]
    :gentle => [
      9, 10, 32, 18, 31, 8, 2, 31, 24, 30, 33, 7, 11, 1, 12, 23, 17, 25, 26, 19, 26, 22, 12, 26, 29,
      27, 1, 21, 12, 14, 22, 20, 4, 1, 1, 2, 2, 1, 16, 18, 17, 17, 10, 11, 19, 28, 27,
    ]
    :tricky => [
      22, 21, 22, 4, 26, 16, 2, 13, 16, 14, 15, 10, 22, 24, 15, 15, 9, 25, 1, 32, 29, 30, 31, 27, 2,
      9, 5, 8, 24, 29, 23, 28, 32, 1, 26, 17, 16, 2, 10, 14, 25, 10, 30, 27, 3, 28, 33, 1, 18, 3,
      15, 1,
    ]
    :fiendish => [
      24, 20, 27, 28, 25, 26, 4, 3, 33, 29, 26, 28, 25, 6, 28, 26, 27, 27, 23, 24, 27, 25, 2, 1, 24,
      29, 27, 25, 4, 2, 29, 22, 24, 3, 2, 1, 22, 25, 1, 28, 2, 5, 25, 1, 36, 33, 1, 21, 27, 27, 28,
      34, 30,
    ]
    :diabolical => [
      41, 14, 16, 1, 39, 40, 6, 42, 43, 46, 44, 45, 18, 13, 44, 39, 45, 38, 46, 4, 1, 39, 1, 1, 38,
      12, 11, 13, 38, 37, 2, 1, 23, 22, 10, 10, 1, 21, 43, 46, 11, 13, 2, 44, 5, 1, 46, 9, 39, 45,
      7, 42, 17, 42, 39, 4, 6,
    ]
    :extreme => [
      29, 1, 9, 28, 27, 36, 33, 25, 24, 1, 26, 8, 7, 26, 27, 2, 28, 31, 1, 3, 18, 2, 30, 30, 27, 18,
      30, 26, 12, 29, 26, 1, 32, 27, 25, 31, 38, 34, 29, 10, 39, 17, 32, 28, 27, 29, 16, 11, 33, 26,
      28, 40, 3,
    ]
    :too_hard => [2, 1, 2, 3, 1, 1, 1, 4, 1]
  }
}

test "each square's count is the length of its replay, and is never over its ceiling" {
  example = each(Example.all)
  whole = review(example.puzzle()).replay else panic("it's proper")
  found = distances(whole).sorted_by(distance => distance.square)
  expect found.size == ceilings(example).size
  for i, distance in found {
    expect trim(whole, distance.square)?.replay.steps.size == distance.steps
    expect distance.steps <= ceilings(example)[i]
  }
}

test "a drawn puzzle's counts are those of its replays, nearest first" (seed: u64, kind: Kind) {
  set_time_limit(120s)
  whole = solve(Board(draw(seed, kind).clues))
  lengths =
    all_squares.filter_map(square => trim(whole, square).map(it => (it.replay.steps.size, square)))
  expect distances(whole).map(it => (it.steps, it.square)) == lengths.sorted()
}
