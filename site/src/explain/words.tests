import ../rules/helpers { chain_of, grid_of }
import ../rules/puzzles {
  Known, with_mixed_chain, with_swordfish, with_triples, with_wings, with_x_chain, with_xy_chain,
}
import ../rules/replay { solve }
import ../rules/techniques { Technique }

// The outcome and the argument of the puzzle's first step by this technique.
fn told(puzzle: Known, technique: Technique) -> Text {
  replay = solve(Board(grid_of(puzzle.clues)))
  i = replay.steps.find_where(step => step.technique == technique) else panic("it's used")
  "{outcome(replay.steps[i], replay.boards[i])}. {argument(replay.steps[i], replay.boards[i])}"
}

// A separate solver gave the same outcomes.
expect told(with_triples, :naked_single)
  == "D9 is 4. Every other digit has been ruled out of D9, so 4 is its only candidate."

expect told(with_triples, :hidden_single)
  == "C6 is 4. The 4 has to go somewhere in the middle left box, and C6 is the only place left "
    + "for it."

expect told(with_triples, :pointing)
  == "Cross out 1 in G7, H7 and I7. In the bottom left box, the only places for 1 are B7 and "
    + "C7. They lie in row 7, so whichever it is, the rest of row 7 can't have one."

expect told(with_triples, :claiming)
  == "Cross out 1 in H5 and I6. In row 4, the only places for 1 are G4 and I4. They lie in the "
    + "middle right box, so whichever it is, the rest of the middle right box can't have one."

expect told(with_triples, :naked_pair)
  == "Cross out 1 in C1 and H1; 4 in E1. Between them, B1 and I1 have only the candidates 1 "
    + "and 4. In some order they'll use those up, so no other square in row 1 can have them."

expect told(with_triples, :hidden_pair)
  == "Cross out 4 and 9 in B3. In the top left box, the only places for 3 and 5 are A3 and B3. "
    + "In some order they'll fill those squares, which leaves no room there for any other "
    + "digit."

expect told(with_triples, :hidden_triple)
  == "Cross out 2 in H9; 9 in H7. In column H, the only places for 3, 5 and 7 are H5, H7 and "
    + "H9. In some order they'll fill those squares, which leaves no room there for any other "
    + "digit."

expect told(with_wings, :naked_triple)
  == "Cross out 7 in F2 and F5. Between them, F1, F3 and F4 have only the candidates 2, 7 and "
    + "8. In some order they'll use those up, so no other square in column F can have them."

expect told(with_wings, :x_wing)
  == "Cross out 7 in D1. In rows 2 and 5, every place for 7 lies in columns D and I. Each of "
    + "those will get its 7 from one of these squares, so it can't have one anywhere else."

expect told(with_wings, :y_wing)
  == "Cross out 8 in B1 and F3. A1 is 6 or 7. If it's 6, then D1 is 8. If it's 7, then A3 is "
    + "8. Either way, that digit is ruled out of any square that sees both D1 and A3."

expect told(with_swordfish, :swordfish)
  == "Cross out 6 in H1 and E9. In columns A, D and I, every place for 6 lies in rows 1, 4 and "
    + "9. Each of those will get its 6 from one of these squares, so it can't have one anywhere "
    + "else."

// A chain's numbered lines, and then its argument.
fn walked(clues: Str, chain: Str) -> List<Text> {
  board = Board(grid_of(clues))
  deduction = Deduction.along(board, chain_of(chain))
  chain_walk(deduction) + [chain_argument(deduction, board)]
}

expect walked(with_x_chain.clues, "I5:3 C5:3, C7:3 G7:3") == [
  "The 3 in row 5 is in I5 or C5. If I5 isn't 3, then C5 is 3.",
  "The 3 in row 7 is in C7 or G7. C7 sees the 3 in C5, so G7 is 3.",
  "So at least one end is true: I5 is 3, or G7 is 3. "
    + "G4 and I9 see both, and can't be 3 either way.",
]

expect walked(with_mixed_chain.clues, "E1:8 I1:8, I1:2 H1:2, H7:2 E7:2") == [
  "The 8 in row 1 is in E1 or I1. If E1 isn't 8, then I1 is 8.",
  "The 2 in the top right box is in I1 or H1. I1 can't also be 2, so H1 is 2.",
  "The 2 in row 7 is in H7 or E7. H7 sees the 2 in H1, so E7 is 2.",
  "So at least one end is true: E1 is 8, or E7 is 2. "
    + "E7 can't be 8, since either it's 2 or it sees the 8 in E1.",
]

expect walked(with_xy_chain.clues, "E3:2 E3:6, E7:6 E7:8, D8:8 D8:6, A8:6 A8:2") == [
  "E3 is 2 or 6. If E3 isn't 2, then E3 is 6.",
  "E7 is 6 or 8. E7 sees the 6 in E3, so E7 is 8.",
  "D8 is 8 or 6. D8 sees the 8 in E7, so D8 is 6.",
  "A8 is 6 or 2. A8 sees the 6 in D8, so A8 is 2.",
  "So at least one end is true: E3 is 2, or A8 is 2. A3 sees both, and can't be 2 either way.",
]

// Only A1 and B1 can take the 1 or the 2 of their box.
const two_digits = "......... ...12.... ......12. ..1...... ..2......"

expect walked(two_digits, "A1:1 B1:1, B1:2 A1:2").last()
  == "So at least one end is true: A1 is 1, or A1 is 2. "
    + "Either way, it can't be 3, 4, 5, 6, 7, 8 or 9."
