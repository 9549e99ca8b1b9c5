import ./board { square_needs }
import ./helpers { at, chain_of, grid_of, mark, pencil_marks }
import ./puzzles

// All that follows from the needs, anywhere on the board.
fn deduce(board: Board, needs: List<Need>) -> Deduction {
  Deduction(board, Pattern { needs, targets: square_needs })
}

test "a need with one option places it, and crosses it out of the squares that see it" {
  board = Board(grid_of("12345678."))
  deduction = deduce(board, [:digit_for(at("I1"))])
  expect deduction.placed == mark("I1", 9)
  expect deduction.relies_on.map(gone => gone.digit) == [1, 2, 3, 4, 5, 6, 7, 8]
  expect deduction.crossed_out(board).size == 12

  after = deduction.applied_to(board)
  expect after.digits == grid_of("123456789")
  expect pencil_marks(after, "I9") == [1, 2, 3, 4, 5, 6, 7, 8]
  expect deduction.is_news(board) and not deduction.is_news(after)
}

test "a pair can go two ways, and rules out only what both ways do" {
  board = Board(grid_of("1234567.."))
  deduction = deduce(board, [:digit_for(at("H1")), :digit_for(at("I1"))])
  expect ways_to_meet(deduction.reasons)
    == [[mark("H1", 8), mark("I1", 9)], [mark("H1", 9), mark("I1", 8)]]

  after = deduction.applied_to(board)
  expect after.digits == board.digits
  expect pencil_marks(after, "H1") == [8, 9]
  expect pencil_marks(after, "H2") == [1, 2, 3, 4, 5, 6]
  expect pencil_marks(after, "H4") == [1, 2, 3, 4, 5, 6, 7, 8, 9]
}

test "needs that have nothing to do with each other give no news" {
  board = Board(grid_of("1234567.."))
  expect not deduce(board, [:digit_for(at("H1")), :digit_for(at("A9"))]).is_news(board)
}

test "a deduction doesn't follow from a board that lacks its evidence" {
  deduction = deduce(Board(grid_of("12345678.")), [:digit_for(at("I1"))])
  expect not deduction.follows_from(Board(grid_of("1234567..")))
}

test "only the targets lose marks" {
  board = Board(grid_of("1234567.."))
  needs: List<Need> = [:digit_for(at("H1")), :digit_for(at("I1"))]
  deduction = Deduction(board, Pattern { needs, targets: [:digit_for(at("G3"))] })
  expect deduction.crossed_out(board) == [mark("G3", 8), mark("G3", 9)]
}

test "a chain crosses out what clashes with both ends, and relies on the rest of its houses" {
  board = Board(grid_of(puzzles.with_x_chain.clues))
  deduction = Deduction.along(board, chain_of("I5:3 C5:3, C7:3 G7:3"))
  expect deduction.reasons.map(it => it.need) == [:home_in(:row(4), 3), :home_in(:row(6), 3)]
  expect deduction.relies_on.size == 14 and deduction.follows_from(board)
  expect deduction.crossed_out(board) == [mark("G4", 3), mark("I9", 3)]

  // A square's replay may still have marks that this board has lost.
  expect deduction.rules_out == ["G4", "G5", "G6", "I7", "I8", "I9"].map(name => mark(name, 3))
}

test "ends of different digits each rule their digit out of the other's square" {
  board = Board(grid_of(puzzles.with_mixed_chain.clues))
  deduction = Deduction.along(board, chain_of("E1:8 I1:8, I1:2 H1:2, H7:2 E7:2"))
  expect deduction.houses() == [:row(0), :box(2), :row(6)]
  expect deduction.rules_out == [mark("E1", 2), mark("E7", 8)]
}
