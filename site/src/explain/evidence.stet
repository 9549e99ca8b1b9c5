// Why a step had so few options: what took each of the others away.
import ../rules/board { Board }
import ../rules/grid { Mark, Square, all_squares, clash }
import ../rules/replay { Replay }

// A written digit, and the options that it blocks.
pub data Witness { square: Square, blocks: List<Mark> }

pub data Evidence {
  witnesses: List<Witness> = [],
  // Options that an earlier step crossed out without writing a digit.
  erased: List<Mark> = [],
  // The positions of the earlier steps that this one builds on directly.
  builds_on: List<Int> = [],
}

pub fn evidence_for(replay: Replay, position: Int) -> Evidence {
  gone = replay.steps[position].deduction.relies_on

  // A square that's been filled speaks for itself.
  unexplained = gone.filter(mark => replay.boards[position].is_open(mark.square))
  var evidence = Evidence { witnesses: few_witnesses(replay.start(), unexplained) }
  for i, step in replay.steps[..position] {
    crossed_out = step.deduction.crossed_out(replay.boards[i])
    if gone.any(mark => crossed_out.has(mark)) { evidence.builds_on.push(i) }
    blocks = unexplained.filter(mark => crossed_out.has(mark))
    if blocks.is_empty() { continue }
    match step.deduction.placed {
      some(placed) => evidence.witnesses.push(Witness { square: placed.square, blocks })
      none => evidence.erased.append(blocks)
    }
  }

  evidence
}

// Digits that block all that any on the board do. Those that block the most are chosen first, to
// keep the picture clear.
fn few_witnesses(board: Board, marks: [Mark]) -> List<Witness> {
  witnesses = all_squares.filter_map(square => witness_at(board, square, marks))
  best = witnesses.max_by(witness => witness.blocks.size) else return []
  [best] + few_witnesses(board, marks.filter(mark => not best.blocks.has(mark)))
}

fn witness_at(board: Board, square: Square, marks: [Mark]) -> Witness? {
  written = Mark { square, digit: try board.digits[square] }
  blocks = marks.filter(mark => clash(written, mark))
  if blocks.is_empty() { none } else { Witness { square, blocks } }
}
