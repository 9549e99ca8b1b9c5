// Whether the typed clues have one solution, and if so, which entries are wrong.
import ./grid { Solution, Square, all_squares, is_rising }
import ./puzzle { Puzzle, is_repeated }
import ./search { has_several_solutions, solutions_of }

// No sudoku with fewer clues than this has just one solution.
pub const fewest_clues = 17

pub type Verdict =
  | clashing(List<Square>)
  | too_few_clues
  | unsolvable
  | undecided
  | ambiguous
  | proper(wrong_entries: List<Square>)

// Only this may ask the search. A verdict has no digits in it, so none of the solution's gets out.
pub fn verdict_on(puzzle: Puzzle) -> Verdict {
  claim is_true_of(result, puzzle)
  claim is_rising(named_entries(result))
  claim every solution: Solution {
    if solution.completes(puzzle.clues()) and result is :proper(wrong) {
      names_wrong_entries(wrong, puzzle, solution)
    }
  }

  claim every solution: Solution {
    if solution.completes(puzzle.clues()) and puzzle.clue_count() >= 17 {
      result is :proper(_) | :ambiguous | :undecided
    }
  }

  clashing = puzzle.clashing_clues()
  if not clashing.is_empty() { return :clashing(clashing) }
  if puzzle.clue_count() < fewest_clues { return :too_few_clues }

  match solutions_of(puzzle.clues()) {
    :zero => :unsolvable
    :unknown => :undecided
    :several => :ambiguous
    :one(solution) => :proper(wrong_entries(puzzle, solution))
  }
}

fn wrong_entries(puzzle: Puzzle, solution: Solution) -> List<Square> {
  claim names_wrong_entries(result, puzzle, solution)
  claim is_rising(result)

  prove every square in 0..81 { all_squares[square] == square }
  all_squares.filter(
    square => puzzle.cells[square] is :entry(digit) and digit != solution.digits[square]
  )
}

pub spec fn is_true_of(verdict: Verdict, puzzle: Puzzle) -> Bool {
  clues = puzzle.clues()
  match verdict {
    :clashing(squares) => not squares.is_empty()
      and every square in 0..81 { squares.has(square) == is_repeated(clues, square) }
    :too_few_clues => puzzle.cells.count(cell => cell is :clue(_)) < 17
    :unsolvable => every solution: Solution { not solution.completes(clues) }
    :undecided => solutions_of(clues) is :unknown
    :ambiguous => has_several_solutions(clues)
    :proper(wrong) => not has_several_solutions(clues) and any solution: Solution {
      solution.completes(clues) and names_wrong_entries(wrong, puzzle, solution)
    }
  }
}

spec fn names_wrong_entries(named: [Square], puzzle: Puzzle, solution: Solution) -> Bool {
  every square in 0..81 {
    named.has(square)
      == (puzzle.cells[square] is :entry(digit) and digit != solution.digits[square])
  }
}

pub spec fn named_entries(verdict: Verdict) -> List<Square> {
  if verdict is :proper(wrong) { wrong } else { [] }
}
