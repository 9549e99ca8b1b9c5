import ./drawn { Kind, draw }
import ./grid { Digit, all_squares }
import ./helpers { at, grid_of, puzzle_of, right_digits, with_entries }
import ./puzzles

const easy = puzzles.singles_only

expect review(puzzle_of("")).verdict == :too_few_clues
expect review(puzzle_of("1.1")).verdict == :clashing([0, 2])

test "clues that can't be completed get no replay" {
  expect review(puzzle_of("9{easy.clues[1..]}")) == Review { verdict: :unsolvable }
}

test "clues that the search can't settle get no replay" {
  expect review(puzzle_of(puzzles.unsettled)) == Review { verdict: :undecided }
}

test "a dead end that most guesses have nothing to do with is still found" {
  freak = ".....5.8....6.1.43..........1.5........1.6...3.......553.....61........4........."
  expect review(puzzle_of(freak)) == Review { verdict: :unsolvable }
}

test "a wrong entry is named and left out, and a right one is kept" {
  found = review(puzzle_of("+3+9{easy.clues[2..]}"))
  expect found.verdict == :proper([at("A1")])
  expect found.replay?.start().digits == grid_of(".9{easy.clues[2..]}")
}

test "with several solutions, no entry is trusted" {
  clues = puzzles.with_wings.clues[1..63]
  found = review(puzzle_of("+7{clues}"))
  expect found.verdict == :ambiguous
  expect found.replay?.start().digits == grid_of(".{clues}")
}

test "any entries at all still lead to the solution" (entries: List<(Square, Digit)>) {
  puzzle = with_entries(puzzle_of(easy.clues), entries)
  expect review(puzzle).replay?.end().digits == grid_of(easy.solution)
}

test "seventeen clues are enough, and an entry doesn't count as one" {
  rest = "3.85..1.2.......5.7.....4...1...9.......5......73..2.1........4...9"
  expect review(puzzle_of("..............{rest}")).verdict == :proper([])
  expect review(puzzle_of("..............+{rest}")) == Review { verdict: :too_few_clues }
}

// The claims allow the search to run out of trials, so this is what shows that it doesn't.
test "a drawn puzzle gets a replay, from its clues and right entries" (
  seed: u64,
  kind: Kind,
  entries: List<(Square, Digit?)>,
) {
  set_time_limit(120s)
  drawn = draw(seed, kind)

  // An entry with no guess is a right one, which chance would seldom give.
  guesses = entries.map(((square, guess)) => (square, guess else drawn.solution.digits[square]))
  puzzle = with_entries(drawn.puzzle(), guesses)
  start = right_digits(puzzle, drawn.solution)
  wrong = all_squares.filter(it => puzzle.cells[it] is :entry(_) and start[it] is none)
  found = review(puzzle)
  if kind == :ambiguous {
    expect found.verdict == :ambiguous and found.replay?.start().digits == drawn.clues
  } else {
    expect found.verdict == :proper(wrong) and found.replay?.start().digits == start
  }
}

test "a very hard puzzle with one solution is accepted" {
  clues = "..8.2...93....4.....2.5.4.8.....2.6.......1....5.9...2........7..72.9...58..7...."
  expect review(puzzle_of(clues)).verdict == :proper([])
}
