// What the page says about the puzzle that was typed in.
import ../rules/corrections { Correction }
import ../rules/grid { Square }
import ../rules/puzzle { Puzzle }
import ../rules/review { Review }
import ../rules/verdict { Verdict, fewest_clues }
import ./names { listed, square_name, square_names }

pub type Tone = neutral | success | warning | danger
pub data Finding { tone: Tone, headline: Text, detail: Text }

pub fn finding(reviewed: Review, puzzle: Puzzle) -> Finding {
  match reviewed.verdict {
    :too_few_clues => Finding {
      tone: :neutral,
      headline: "Copy in the printed clues",
      detail: "A sudoku has at least {fewest_clues}, and this has {puzzle.clue_count()} so far.",
    }
    :clashing(squares) => Finding {
      tone: :danger,
      headline: "Some clues clash",
      detail: "{square_names(squares)} repeat a digit in a row, a column or a box.",
    }
    :unsolvable => Finding {
      tone: :danger,
      headline: "These clues have no solution",
      detail: "One of them is probably mistyped, or in the wrong square.",
    }
    :undecided => Finding {
      tone: :danger,
      headline: "These clues couldn't be checked",
      detail: "The search for a solution took too long. A clue is probably missing or mistyped.",
    }
    :ambiguous => Finding {
      tone: :warning,
      headline: "These clues have more than one solution",
      detail: "A clue is probably missing. Until it's in, entries can't be checked, so the "
        + "replay uses only the clues.",
    }
    :proper([]) => Finding {
      tone: :success,
      headline: "This puzzle has one solution",
      detail: all_right(puzzle),
    }
    :proper([square]) => Finding {
      tone: :danger,
      headline: "Your entry in {square_names([square])} is wrong",
      detail: "A search found no solution that has it, so the replay leaves it out."
        + not_guessed(reviewed.out_of_reach()),
    }
    :proper(squares) => Finding {
      tone: :danger,
      headline: "Your entries in {square_names(squares)} are wrong",
      detail: "A search found no solution that has any of them, so the replay leaves them out."
        + not_guessed(reviewed.out_of_reach()),
    }
  }
}

fn not_guessed(out_of_reach: [Square]) -> Text {
  names = square_names(out_of_reach)
  match out_of_reach.size {
    0 => ""
    1 => " {names} is out of reach of the techniques, and this page doesn't guess it."
    else => " {names} are out of reach of the techniques, and this page doesn't guess them."
  }
}

fn all_right(puzzle: Puzzle) -> Text {
  clues = "It has {puzzle.clue_count()} clues"
  match puzzle.entry_count() {
    0 => "{clues}. Add any entries of your own, and the replay will start from there."
    1 => "{clues}, and your entry is right."
    else => "{clues}, and your {puzzle.entry_count()} entries are right."
  }
}

pub fn what_was_corrected(corrections: [Correction]) -> Text {
  changes = corrections.map(it => "{square_name(it.square)} from {it.from} to {it.to}")
  "Corrected {listed(changes)}."
}

pub fn squares_at_fault(verdict: Verdict) -> List<Square> {
  if verdict is :clashing(squares) | :proper(squares) { squares } else { [] }
}
