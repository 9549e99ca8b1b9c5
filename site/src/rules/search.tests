import random
import ./grid { all_digits }
import ./helpers { grid_of }
import ./puzzles

test "a proper puzzle has its one solution" {
  for puzzle in puzzles.all {
    :one(solution) = solutions_of(grid_of(puzzle.clues)) else panic("it has one")
    expect solution.completes(grid_of(puzzle.solution))
  }
}

test "a puzzle that lacks clues has several" {
  expect solutions_of(grid_of(each("", puzzles.with_wings.clues[..60]))) == :several
}

test "a wrong clue leaves none, even if it clashes with no other" {
  expect solutions_of(grid_of("9{puzzles.singles_only.clues[1..]}")) == :zero
}

test "clues that clash have none" {
  expect solutions_of(grid_of("9{puzzles.singles_only.solution[1..]}")) == :zero
}

test "a search that runs out of trials says that it doesn't know" {
  expect solutions_of(grid_of(puzzles.extreme.clues), trials: 20) == :unknown
}

test "famously hard puzzles take at most a tenth of the trials" {
  clues = each(
    "8..........36......7..9.2...5...7.......457.....1...3...1....68..85...1..9....4..",
    "..............3.85..1.2.......5.7.....4...1...9.......5......73..2.1........4...9",
    "1.......2.9.4...5...6...7...5.9.3.......7.......85..4.7.....6...3...9.8...2.....1",
  )
  expect solutions_of(grid_of(clues), trials: max_trials / 10) is :one(_)
}

// The rows, or the columns, in an order that keeps each band together.
fn shuffled_lines(edit rng: random.Rng) -> List<Int> {
  var bands: List<List<Int>> = [[0, 1, 2], [3, 4, 5], [6, 7, 8]]
  rng.shuffle(edit bands)
  for edit band in bands { rng.shuffle(edit band) }
  bands.flatten()
}

// It's the same puzzle to a person, but the search meets its squares and digits in another order.
fn rearranged(clues: PartGrid, seed: u64) -> PartGrid {
  var rng = random.new(seed), digits = copy all_digits, moved: PartGrid = [none; 81]
  rng.shuffle(edit digits)
  (rows, columns) = (shuffled_lines(edit rng), shuffled_lines(edit rng))
  is_flipped = rng.below(2) == 0
  for square, clue in clues {
    (row, column) = (rows[square / 9], columns[square % 9])
    to = if is_flipped { column * 9 + row } else { row * 9 + column }
    moved[to] = clue.map(digit => digits[digit - 1])
  }

  moved
}

// Three with some twenty clues, and two with seventeen.
const hardest: List<Text> = [
  "..3......4...8..36..8...1...4..6..73...9..........2..5..4.7..686........7..6..5..",
  ".......12........3..23..4....18....5.6..7.8.......9.....85.....9...4.5..47...6...",
  ".......39.....1..5..3.5.8....8.9...6.7...2...1..4.......9.8..5..2....6..4..7.....",
  "52...6.........7.13...........4..8..6......5...........418.........3..2...87.....",
  "4.....8.5.3..........7......2.....6.....8.4......1.......6.3.7.5..2.....1.4......",
]

test "however a hard puzzle is arranged, it leaves half of the trials to spare" (
  pick: u8,
  seed: u64,
) {
  set_time_limit(120s)
  clues = rearranged(grid_of(hardest[Int(pick) % hardest.size]), seed)
  expect solutions_of(clues, trials: max_trials / 2) is :one(_)
}
