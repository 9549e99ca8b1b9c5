// Puzzles that are drawn at random, each from a solution of its own.
import random
import ./board { Board }
import ./grid { Digit, FullGrid, PartGrid, Solution, all_digits, all_marks, all_squares, sees }
import ./puzzle { Puzzle }
import ./search { solutions_of }

// A `minimal` puzzle has one solution and no clue to spare. A `generous` one has some clues more
// than that, and an `ambiguous` one has a few less.
pub type Kind = minimal | generous | ambiguous

pub data Drawn { clues: PartGrid, solution: Solution }

pub fn Drawn.puzzle(self) -> Puzzle {
  var puzzle = Puzzle {}
  for square in all_squares {
    if @clues[square] is some(digit) { puzzle.cells[square] = :clue(digit) }
  }

  puzzle
}

pub fn draw(seed: u64, kind: Kind) -> Drawn {
  var rng = random.new(seed)
  solution = draw_solution(edit rng)
  var squares = copy all_squares, clues: PartGrid = [none; 81]
  for square in squares { clues[square] = solution.digits[square] }

  rng.shuffle(edit squares)
  for square in squares {
    clues[square] = none
    if solutions_of(clues) is :several { clues[square] = solution.digits[square] }
  }

  rng.shuffle(edit squares)
  if kind == :generous {
    for square in squares[..rng.below(40)] { clues[square] = solution.digits[square] }
  } else if kind == :ambiguous {
    given = squares.filter(square => clues[square] is not none)
    for square in given[..1 + rng.below(3)] { clues[square] = none }
  }

  Drawn { clues, solution }
}

// A solve seldom meets a fish or a wing, but they're common once marks are crossed out at random.
pub fn thinned_board(seed: u64) -> Board {
  drawn = draw(seed, :minimal)
  var rng = random.new(seed), board = Board(drawn.clues)
  share = 0.1 + 0.4 * rng.float()
  for wrong in all_marks.filter(it => not drawn.solution.has(it)) {
    if rng.chance(share) { board.cross_out(wrong) }
  }

  board
}

fn draw_solution(edit rng: random.Rng) -> Solution {
  var digits: FullGrid = [1; 81]
  if not fill(edit digits, 0, edit rng) { panic("an empty grid can be filled") }
  Solution { digits }
}

// Fills this square and the later ones, or returns false if the earlier ones don't allow that.
fn fill(edit digits: FullGrid, square: Int, edit rng: random.Rng) -> Bool {
  if square == 81 { return true }
  taken = all_squares[..square].filter(other => sees(square, other)).map(other => digits[other])
  var free = all_digits.filter(digit => not taken.has(digit))
  rng.shuffle(edit free)
  for digit in free {
    digits[square] = digit
    if fill(edit digits, square + 1, edit rng) { return true }
  }

  false
}

test "a drawn puzzle is of the kind that was asked for" (seed: u64, kind: Kind) {
  set_time_limit(120s)
  Drawn { clues, solution } = draw(seed, kind)
  expect solution.completes(clues)
  expect solutions_of(clues) == if kind == :ambiguous { :several } else { :one(solution) }
}
