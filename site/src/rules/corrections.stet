// Putting wrong entries right, with the digits that a replay has reasoned out.
import ./grid { Digit, Solution, Square, is_rising }
import ./puzzle { Puzzle }
import ./replay { Replay }
import ./review { Review, review }
import ./verdict { named_entries }

pub data Correction { square: Square, from: Digit, to: Digit }

// A wrong entry whose square no step fills gets none.
pub fn corrections_for(puzzle: Puzzle, wrong: [Square], replay: Replay) -> List<Correction> {
  claim every square: Square {
    result.any(it => it.square == square)
      == (wrong.has(square) and replay.steps.any(step => step.fills(square)))
  }

  claim every it in result {
    puzzle.cells[it.square].digit() == it.from and replay.has_reasoned_out(it.square, it.to)
  }

  claim every solution: Solution {
    if replay.start().allows(solution) {
      every it in result { it.to == solution.digits[it.square] }
    }
  }

  claim if is_rising(wrong) { is_rising(result.map(it => it.square)) }

  var found = List<Correction>()
  for i, square in wrong {
    invariant every it in found { wrong[..i].has(it.square) }

    from = puzzle.cells[square].digit() else panic("a wrong entry has a digit")
    if replay.digit_placed_in(square) is some(to) { found.push(Correction { square, from, to }) }
  }

  found
}

pub fn corrected(puzzle: Puzzle, corrections: [Correction]) -> Puzzle {
  claim every square in 0..81 {
    if corrections.any(it => it.square == square) {
      any it in corrections {
        it.square == square and result.cells[square] == :entry(it.to)
      }
    } else {
      result.cells[square] == puzzle.cells[square]
    }
  }

  var changed = copy puzzle
  for correction in corrections { changed.cells[correction.square] = :entry(correction.to) }
  changed
}

// What a review offers to correct.
pub proof fn corrections_are_right(puzzle: Puzzle) {
  spec found = review(puzzle)

  // There's a correction for each wrong entry that's within reach, in reading order, and no other.
  claim every square: Square {
    found.corrections.any(it => it.square == square) == can_correct(found, square)
  }

  claim is_rising(found.corrections.map(it => it.square))
  claim every solution: Solution {
    if solution.completes(puzzle.clues()) { puts_right(found.corrections, puzzle, solution) }
  }

  // The only digits that are kept outside the replay are those that its steps placed.
  claim every it in found.corrections {
    found.replay is some(replay) and replay.has_reasoned_out(it.square, it.to)
  }
}

// What correcting does to the puzzle, square by square.
pub proof fn correcting_does_no_harm(puzzle: Puzzle, solution: Solution, square: Square) {
  spec found = review(puzzle)
  spec before = puzzle.cells[square]
  spec after = corrected(puzzle, found.corrections).cells[square]

  // Just the squares that were named and are within reach change, and a clue never does.
  claim (after != before) == can_correct(found, square)
  claim if before is not :entry(_) { after == before }

  // No guess is written.
  claim if after != before {
    after is :entry(digit)
      and found.replay is some(replay)
      and replay.has_reasoned_out(square, digit)
  }

  // No wrong digit is written, and with one solution, none is left within reach.
  claim if solution.completes(puzzle.clues()) {
    if after != before
        or (before is :entry(_) and found.verdict is :proper(_) and is_in_reach(found, square)) {
      after == :entry(solution.digits[square])
    }
  }
}

spec fn is_in_reach(found: Review, square: Square) -> Bool {
  found.replay is some(replay) and any step in replay.steps { step.fills(square) }
}

spec fn can_correct(found: Review, square: Square) -> Bool {
  named_entries(found.verdict).has(square) and is_in_reach(found, square)
}

spec fn puts_right(corrections: [Correction], puzzle: Puzzle, solution: Solution) -> Bool {
  every it in corrections {
    puzzle.cells[it.square] == :entry(it.from) and it.to == solution.digits[it.square]
  }
}
