// Checks what was typed in before any reasoning starts. Sound reasoning from a wrong entry would
// cross out the solution's digits, so an entry is only used if it's known to be right.
import ./board { Board }
import ./grid { PartGrid, Solution, Square, all_squares }
import ./puzzle { Puzzle }
import ./replay { Replay, is_simplest_first, solve }
import ./search { solutions_of }

// No sudoku with fewer clues than this has just one solution.
pub const fewest_clues = 17

pub type Verdict =
  | clashing(List<Square>)
  | too_few_clues
  | unsolvable
  | undecided
  | ambiguous
  | proper(wrong_entries: List<Square>)

// The solution isn't kept, so the page can only show digits that a replay has reasoned out.
pub data Review { verdict: Verdict, replay: Replay? = none }

pub fn review(puzzle: Puzzle) -> Review {
  // Whatever the entries are, no board of the replay has lost a digit of a solution to the clues.
  claim every solution: Solution {
    if solution.completes(puzzle.clues()) and result.replay is some(replay) {
      every board in replay.boards { board.allows(solution) }
    }
  }

  // Nothing that the search found is slipped in among what was typed.
  claim if result.replay is some(replay) {
    every square in 0..81 {
      replay.start().is_open(square)
        or replay.start().digits[square] == puzzle.cells[square].digit()
    }
  }

  claim if result.replay is some(replay) { is_simplest_first(replay) }

  clashing = puzzle.clashing_clues()
  if not clashing.is_empty() { return Review { verdict: :clashing(clashing) } }
  if puzzle.clue_count() < fewest_clues { return Review { verdict: :too_few_clues } }

  match solutions_of(puzzle.clues()) {
    :zero => Review { verdict: :unsolvable }
    :unknown => Review { verdict: :undecided }
    :several => Review { verdict: :ambiguous, replay: solve(Board(puzzle.clues())) }
    :one(solution) => Review {
      verdict: :proper(wrong_entries(puzzle, solution)),
      replay: solve(Board(right_digits(puzzle, solution))),
    }
  }
}

fn wrong_entries(puzzle: Puzzle, solution: Solution) -> List<Square> {
  all_squares.filter(
    square => puzzle.cells[square] is :entry(digit) and digit != solution.digits[square]
  )
}

fn right_digits(puzzle: Puzzle, solution: Solution) -> PartGrid {
  claim solution.completes(result)
  claim every square in 0..81 {
    result[square] is none or result[square] == puzzle.cells[square].digit()
  }

  var digits: PartGrid = [none; 81]
  for square in 0..81 {
    typed = puzzle.cells[square].digit()
    if typed == solution.digits[square] { digits[square] = typed }
  }

  digits
}
