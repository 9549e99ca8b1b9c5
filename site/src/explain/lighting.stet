// Lights up a step's evidence on the board that it starts from.
import ../rules/deduction { Deduction, ends_of }
import ../rules/grid { EitherOr, Mark, column_of, ninths, row_of }
import ../rules/puzzle { Puzzle }
import ../rules/replay { Replay }
import ./evidence { Witness, evidence_for }
import ./picture { Beam, Penciled, Picture, Role, Strand, Written, board_picture }

pub fn step_picture(puzzle: Puzzle, replay: Replay, position: Int) -> Picture {
  deduction = replay.steps[position].deduction
  evidence = evidence_for(replay, position)
  var picture = board_picture(puzzle, replay, position)

  // A chain's houses would cover much of the board, and hide its lines.
  if deduction.chain.is_empty() { light_houses(edit picture, deduction) }
  for mark in deduction.options() { picture.squares[mark.square].light = :pattern }
  cast(edit picture, deduction.options(), :option)
  cast(edit picture, deduction.crossed_out(replay.boards[position]), :crossed_out)
  cast(edit picture, evidence.erased, :erased)

  // A larger pattern's witnesses would light up half of the board.
  if deduction.reasons.size == 1 { light_witnesses(edit picture, evidence.witnesses) }
  if not deduction.chain.is_empty() { draw_chain(edit picture, deduction.chain) }
  if deduction.placed is some(mark) { write_answer(edit picture, mark) }
  picture
}

fn light_houses(edit picture: Picture, deduction: Deduction) {
  picture.searched = deduction.houses()

  // A single or a Y-wing reaches into houses that aren't part of its pattern, and those aren't
  // drawn.
  if deduction.targets.all(target => deduction.options().count(it => target.is_met_by(it)) > 1) {
    picture.cleared = deduction.target_houses()
  }

  for house in deduction.houses() {
    for place in ninths { picture.squares[house.square(place)].light = :house }
  }
}

fn cast(edit picture: Picture, marks: [Mark], role: Role) {
  for mark in marks {
    edit penciled = picture.squares[mark.square].marks
    penciled.retain(other => other.digit != mark.digit)
    penciled.push(Penciled { digit: mark.digit, role })
    penciled.sort_by(other => other.digit)
  }
}

fn draw_chain(edit picture: Picture, chain: [EitherOr]) {
  (near, far) = ends_of(chain)
  cast(edit picture, [near, far], :chain_end)
  for i, it in chain {
    if i > 0 {
      picture.strands.push(Strand { bond: :clash, from: chain[i - 1].second, to: it.first })
    }

    picture.strands.push(Strand { bond: :either_or, from: it.first, to: it.second })
  }
}

fn light_witnesses(edit picture: Picture, witnesses: [Witness]) {
  for witness in witnesses { picture.squares[witness.square].light = :witness }
  if not picture.searched.is_empty() { picture.beams = witnesses.flat_map(beams_from) }
}

// A beam goes along the witness's row or column. What it blocks in its own box is close enough to
// see.
fn beams_from(witness: Witness) -> List<Beam> {
  from = witness.square
  witness.blocks
    .filter(
      mark => row_of(mark.square) == row_of(from) or column_of(mark.square) == column_of(from)
    )
    .map(mark => Beam { from, to: mark.square })
}

fn write_answer(edit picture: Picture, mark: Mark) {
  edit square = picture.squares[mark.square]
  square.written = Written { digit: mark.digit, ink: :deduced }
  square.marks.retain(other => other.role == :erased)
  square.light = :answer
}
