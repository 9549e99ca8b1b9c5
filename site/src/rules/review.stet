// All that the page works out from a typed puzzle: its verdict, its replay and any corrections.
import ./board { is_blocked }
import ./corrections { Correction, corrected, corrections_for }
import ./grid { Mark, Solution, Square, is_rising }
import ./puzzle { Puzzle }
import ./replay { Replay, is_by_the_book, is_simplest_first, solve }
import ./search { solutions_of }
import ./start { starting_board, trusted_digit }
import ./verdict { Verdict, is_true_of, named_entries, verdict_on }

// The solution isn't kept, so the page can only show digits that a replay has reasoned out.
pub data Review { verdict: Verdict, replay: Replay? = none, corrections: List<Correction> = [] }

// The wrong entries whose squares the replay doesn't fill.
pub fn Review.out_of_reach(self) -> List<Square> {
  if @verdict is not :proper(wrong) { return [] }
  wrong.filter(square => not @corrections.any(it => it.square == square))
}

pub fn review(puzzle: Puzzle) -> Review {
  // Whatever the entries are, no board of the replay has lost a digit of a solution to the clues.
  claim every solution: Solution {
    if solution.completes(puzzle.clues()) and result.replay is some(replay) {
      every board in replay.boards { board.allows(solution) }
    }
  }

  // Nothing that the search found is slipped in among what was typed.
  claim if result.replay is some(replay) {
    every square in 0..81 {
      replay.start().is_open(square)
        or replay.start().digits[square] == puzzle.cells[square].digit()
    }
  }

  claim if result.replay is some(replay) {
    is_simplest_first(replay) and is_by_the_book(replay) and replay.start().is_solvable()
  }

  claim is_true_of(result.verdict, puzzle)
  claim (result.replay is not none) == (result.verdict is :proper(_) | :ambiguous)

  // A good puzzle is never turned away, unless the search runs out of trials.
  claim every solution: Solution {
    if solution.completes(puzzle.clues()) and puzzle.clue_count() >= 17 {
      result.replay is not none or solutions_of(puzzle.clues()) is :unknown
    }
  }

  // The replay starts from every clue and every right entry, with just the marks that they allow.
  claim if result.replay is some(replay) {
    (every square in 0..81 {
      replay.start().digits[square] == trusted_digit(puzzle, result.verdict, square)
    })
      and every mark: Mark {
        replay.start().has(mark) == not is_blocked(mark, replay.start().digits)
      }
  }

  // There's a correction for each wrong entry that's within reach, in reading order, and no other.
  claim every square: Square {
    result.corrections.any(it => it.square == square) == can_correct(result, square)
  }

  claim is_rising(result.corrections.map(it => it.square))
  claim is_rising(named_entries(result.verdict))
  claim every solution: Solution {
    if solution.completes(puzzle.clues()) { puts_right(result.corrections, puzzle, solution) }
  }

  // The only digits that are kept outside the replay are those that its steps placed.
  claim every it in result.corrections {
    result.replay is some(replay) and replay.has_reasoned_out(it.square, it.to)
  }

  claim terminates
  claim never panics except ["deep recursion"]

  verdict = verdict_on(puzzle)
  start = starting_board(puzzle, verdict) else return Review { verdict }
  replay = solve(start)
  :proper(wrong) = verdict else return Review { verdict, replay }
  Review { verdict, replay, corrections: corrections_for(puzzle, wrong, replay) }
}

// What correcting does to the puzzle, square by square.
pub proof fn correcting_does_no_harm(puzzle: Puzzle, solution: Solution, square: Square) {
  spec found = review(puzzle)
  spec before = puzzle.cells[square]
  spec after = corrected(puzzle, found.corrections).cells[square]

  // Just the squares that were named and are within reach change, and a clue never does.
  claim (after != before) == can_correct(found, square)
  claim if before is not :entry(_) { after == before }

  // No guess is written.
  claim if after != before {
    after is :entry(digit)
      and found.replay is some(replay)
      and replay.has_reasoned_out(square, digit)
  }

  // No wrong digit is written, and with one solution, none is left within reach.
  claim if solution.completes(puzzle.clues()) {
    if after != before
        or (before is :entry(_) and found.verdict is :proper(_) and is_in_reach(found, square)) {
      after == :entry(solution.digits[square])
    }
  }
}

spec fn is_in_reach(found: Review, square: Square) -> Bool {
  found.replay is some(replay) and any step in replay.steps { step.fills(square) }
}

spec fn can_correct(found: Review, square: Square) -> Bool {
  named_entries(found.verdict).has(square) and is_in_reach(found, square)
}

spec fn puts_right(corrections: [Correction], puzzle: Puzzle, solution: Solution) -> Bool {
  every it in corrections {
    puzzle.cells[it.square] == :entry(it.from) and it.to == solution.digits[it.square]
  }
}
