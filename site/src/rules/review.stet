// All that the page works out from a typed puzzle: its verdict, its replay and any corrections.
import ./board { is_blocked }
import ./corrections { Correction, corrections_for }
import ./grid { Mark, Solution, Square, is_rising }
import ./puzzle { Puzzle }
import ./replay { Replay, is_by_the_book, is_simplest_first, solve }
import ./search { solutions_of }
import ./start { starting_board, trusted_digit }
import ./verdict { Verdict, is_true_of, named_entries, verdict_on }

// The solution isn't kept, so the page can only show digits that a replay has reasoned out.
pub data Review { verdict: Verdict, replay: Replay? = none, corrections: List<Correction> = [] }

// The wrong entries whose squares the replay doesn't fill.
pub fn Review.out_of_reach(self) -> List<Square> {
  if @verdict is not :proper(wrong) { return [] }
  wrong.filter(square => not @corrections.any(it => it.square == square))
}

// What's proved of its corrections is in corrections.stet.
pub fn review(puzzle: Puzzle) -> Review {
  // The verdict is true, and names any wrong entries in reading order.
  claim is_true_of(result.verdict, puzzle)
  claim is_rising(named_entries(result.verdict))

  // Only clues that have a solution get a replay. A good puzzle is never turned away, unless the
  // search runs out of trials.
  claim (result.replay is not none) == (result.verdict is :proper(_) | :ambiguous)
  claim every solution: Solution {
    if solution.completes(puzzle.clues()) and puzzle.clue_count() >= 17 {
      result.replay is not none or solutions_of(puzzle.clues()) is :unknown
    }
  }

  // The replay starts from every clue and every right entry, with just the marks that they allow.
  // So nothing that the search found is slipped in among what was typed.
  claim if result.replay is some(replay) {
    (every square in 0..81 {
      replay.start().digits[square] == trusted_digit(puzzle, result.verdict, square)
    })
      and every mark: Mark {
        replay.start().has(mark) == not is_blocked(mark, replay.start().digits)
      }
  }

  // It takes the easiest step each time, until there's none.
  claim if result.replay is some(replay) {
    is_simplest_first(replay) and is_by_the_book(replay) and replay.start().is_solvable()
  }

  // Whatever the entries are, no board of the replay has lost a digit of a solution to the clues.
  claim every solution: Solution {
    if solution.completes(puzzle.clues()) and result.replay is some(replay) {
      every board in replay.boards { board.allows(solution) }
    }
  }

  claim terminates
  claim never panics except ["deep recursion"]

  verdict = verdict_on(puzzle)
  start = starting_board(puzzle, verdict) else return Review { verdict }
  replay = solve(start)
  :proper(wrong) = verdict else return Review { verdict, replay }
  Review { verdict, replay, corrections: corrections_for(puzzle, wrong, replay) }
}
