// Checks what was typed in before any reasoning starts. Sound reasoning from a wrong entry would
// cross out the solution's digits, so an entry is only used if it's known to be right.
import ./board { Board, is_blocked }
import ./corrections { Correction, corrected, corrections_for }
import ./grid { Digit, Mark, PartGrid, Solution, Square, all_squares, is_rising }
import ./puzzle { Puzzle, is_repeated }
import ./replay { Replay, is_by_the_book, is_simplest_first, solve }
import ./search { has_several_solutions, solutions_of }

// No sudoku with fewer clues than this has just one solution.
pub const fewest_clues = 17

pub type Verdict =
  | clashing(List<Square>)
  | too_few_clues
  | unsolvable
  | undecided
  | ambiguous
  | proper(wrong_entries: List<Square>)

// The solution isn't kept, so the page can only show digits that a replay has reasoned out.
pub data Review { verdict: Verdict, replay: Replay? = none, corrections: List<Correction> = [] }

// The wrong entries whose squares the replay doesn't fill.
pub fn Review.out_of_reach(self) -> List<Square> {
  if @verdict is not :proper(wrong) { return [] }
  wrong.filter(square => not @corrections.any(it => it.square == square))
}

pub fn review(puzzle: Puzzle) -> Review {
  // Whatever the entries are, no board of the replay has lost a digit of a solution to the clues.
  claim every solution: Solution {
    if solution.completes(puzzle.clues()) and result.replay is some(replay) {
      every board in replay.boards { board.allows(solution) }
    }
  }

  // Nothing that the search found is slipped in among what was typed.
  claim if result.replay is some(replay) {
    every square in 0..81 {
      replay.start().is_open(square)
        or replay.start().digits[square] == puzzle.cells[square].digit()
    }
  }

  claim if result.replay is some(replay) {
    is_simplest_first(replay) and is_by_the_book(replay) and replay.start().is_solvable()
  }

  claim is_true_of(result.verdict, puzzle)
  claim (result.replay is not none) == (result.verdict is :proper(_) | :ambiguous)

  // A good puzzle is never turned away, unless the search runs out of trials.
  claim every solution: Solution {
    if solution.completes(puzzle.clues()) and puzzle.clue_count() >= 17 {
      result.replay is not none or solutions_of(puzzle.clues()) is :unknown
    }
  }

  // The replay starts from every clue and every right entry, with just the marks that they allow.
  claim if result.replay is some(replay) {
    (every square in 0..81 {
      replay.start().digits[square] == trusted_digit(puzzle, result.verdict, square)
    })
      and every mark: Mark {
        replay.start().has(mark) == not is_blocked(mark, replay.start().digits)
      }
  }

  // There's a correction for each wrong entry that's within reach, in reading order, and no other.
  claim every square: Square {
    result.corrections.any(it => it.square == square) == can_correct(result, square)
  }

  claim is_rising(result.corrections.map(it => it.square))
  claim is_rising(named_entries(result.verdict))
  claim every solution: Solution {
    if solution.completes(puzzle.clues()) { puts_right(result.corrections, puzzle, solution) }
  }

  // The only digits that are kept outside the replay are those that its steps placed.
  claim every it in result.corrections {
    result.replay is some(replay) and replay.has_reasoned_out(it.square, it.to)
  }

  claim terminates
  claim never panics except ["deep recursion"]

  verdict = verdict_on(puzzle)
  match verdict {
    :ambiguous => Review { verdict, replay: solve(Board(puzzle.clues())) }
    :proper(wrong) => {
      replay = solve(Board(digits_without(puzzle, wrong)))
      Review { verdict, replay, corrections: corrections_for(puzzle, wrong, replay) }
    }
    else => Review { verdict }
  }
}

// Only this may ask the search. A verdict has no digits in it, so none of the solution's gets out.
pub fn verdict_on(puzzle: Puzzle) -> Verdict {
  claim is_true_of(result, puzzle)
  claim is_rising(named_entries(result))
  claim every solution: Solution {
    if solution.completes(puzzle.clues()) and result is :proper(wrong) {
      names_wrong_entries(wrong, puzzle, solution)
    }
  }

  claim every solution: Solution {
    if solution.completes(puzzle.clues()) and puzzle.clue_count() >= 17 {
      result is :proper(_) | :ambiguous | :undecided
    }
  }

  clashing = puzzle.clashing_clues()
  if not clashing.is_empty() { return :clashing(clashing) }
  if puzzle.clue_count() < fewest_clues { return :too_few_clues }

  match solutions_of(puzzle.clues()) {
    :zero => :unsolvable
    :unknown => :undecided
    :several => :ambiguous
    :one(solution) => :proper(wrong_entries(puzzle, solution))
  }
}

// What correcting does to the puzzle, square by square.
pub proof fn correcting_does_no_harm(puzzle: Puzzle, solution: Solution, square: Square) {
  spec found = review(puzzle)
  spec before = puzzle.cells[square]
  spec after = corrected(puzzle, found.corrections).cells[square]

  // Just the squares that were named and are within reach change, and a clue never does.
  claim (after != before) == can_correct(found, square)
  claim if before is not :entry(_) { after == before }

  // No guess is written.
  claim if after != before {
    after is :entry(digit)
      and found.replay is some(replay)
      and replay.has_reasoned_out(square, digit)
  }

  // No wrong digit is written, and with one solution, none is left within reach.
  claim if solution.completes(puzzle.clues()) {
    if after != before
        or (before is :entry(_) and found.verdict is :proper(_) and is_in_reach(found, square)) {
      after == :entry(solution.digits[square])
    }
  }
}

spec fn is_in_reach(found: Review, square: Square) -> Bool {
  found.replay is some(replay) and any step in replay.steps { step.fills(square) }
}

spec fn can_correct(found: Review, square: Square) -> Bool {
  named_entries(found.verdict).has(square) and is_in_reach(found, square)
}

spec fn named_entries(verdict: Verdict) -> List<Square> {
  if verdict is :proper(wrong) { wrong } else { [] }
}

spec fn puts_right(corrections: [Correction], puzzle: Puzzle, solution: Solution) -> Bool {
  every it in corrections {
    puzzle.cells[it.square] == :entry(it.from) and it.to == solution.digits[it.square]
  }
}

spec fn is_true_of(verdict: Verdict, puzzle: Puzzle) -> Bool {
  clues = puzzle.clues()
  match verdict {
    :clashing(squares) => not squares.is_empty()
      and every square in 0..81 { squares.has(square) == is_repeated(clues, square) }
    :too_few_clues => puzzle.cells.count(cell => cell is :clue(_)) < 17
    :unsolvable => every solution: Solution { not solution.completes(clues) }
    :undecided => solutions_of(clues) is :unknown
    :ambiguous => has_several_solutions(clues)
    :proper(wrong) => not has_several_solutions(clues) and any solution: Solution {
      solution.completes(clues) and names_wrong_entries(wrong, puzzle, solution)
    }
  }
}

spec fn names_wrong_entries(named: [Square], puzzle: Puzzle, solution: Solution) -> Bool {
  every square in 0..81 {
    named.has(square)
      == (puzzle.cells[square] is :entry(digit) and digit != solution.digits[square])
  }
}

spec fn trusted_digit(puzzle: Puzzle, verdict: Verdict, square: Square) -> Digit? {
  match puzzle.cells[square] {
    :clue(digit) => digit
    :entry(digit) if verdict is :proper(wrong) and not wrong.has(square) => digit
    else => none
  }
}

fn wrong_entries(puzzle: Puzzle, solution: Solution) -> List<Square> {
  claim names_wrong_entries(result, puzzle, solution)
  claim is_rising(result)

  prove every square in 0..81 { all_squares[square] == square }
  all_squares.filter(
    square => puzzle.cells[square] is :entry(digit) and digit != solution.digits[square]
  )
}

fn digits_without(puzzle: Puzzle, wrong: [Square]) -> PartGrid {
  claim every square in 0..81 {
    result[square] == if wrong.has(square) { none } else { puzzle.cells[square].digit() }
  }

  var digits: PartGrid = [none; 81]
  for square in 0..81 {
    if not wrong.has(square) { digits[square] = puzzle.cells[square].digit() }
  }

  digits
}
