// Shows why a pattern works, by trying out each way that it could turn out.
import ../rules/deduction { ways_to_meet }
import ../rules/grid { Mark, clash }
import ../rules/puzzle { Puzzle }
import ../rules/replay { Replay }
import ../rules/techniques { Step }
import ./lighting { step_picture }
import ./names { square_name }
import ./picture { Link, Picture, Written }

// A single has only one way to turn out, so there's nothing to try. A chain has two: its first mark
// is right, or else each of its second marks is.
pub fn cases_of(step: Step) -> List<List<Mark>> {
  chain = step.deduction.chain
  if chain.first() is some(start) { return [[start.first], chain.map(it => it.second)] }
  if step.deduction.placed is none { ways_to_meet(step.deduction.reasons) } else { [] }
}

pub fn case_name(marks: [Mark]) -> Text {
  marks.map(mark => "{square_name(mark.square)} = {mark.digit}").join(", ")
}

// The step with one case's digits sketched in, each linked to the marks that it would rule out in
// other squares.
pub fn case_picture(puzzle: Puzzle, replay: Replay, position: Int, supposed: [Mark]) -> Picture {
  var picture = step_picture(puzzle, replay, position)

  // The sketched digits take the place of the marks that a chain's lines join.
  picture.strands = []
  for mark in supposed {
    picture.squares[mark.square].written = Written { digit: mark.digit, ink: :supposed }
    picture.squares[mark.square].marks.retain(it => it.role == :crossed_out)
  }

  // A chain's case finishes at one of its ends, and its words speak of no other rival.
  deduction = replay.steps[position].deduction
  rivals = if deduction.chain.is_empty() { supposed } else { supposed[supposed.size - 1..] }
  for mark in deduction.crossed_out(replay.boards[position]) {
    if supposed.any(it => it.square == mark.square) { continue }
    rival = rivals.first_where(it => clash(it, mark)) else panic("every case rules it out")
    picture.links.push(Link { from: rival.square, to: mark })
  }

  picture
}
