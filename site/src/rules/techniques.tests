import ./drawn { Kind, draw, thinned_board }
import ./grid { Mark }
import ./helpers { grid_of, mark }
import ./puzzles
import ./replay { solve }
import ./textbook

// The claims take "easier" from the table's order, so they wouldn't notice if that changed.
expect Technique.all.map(it => it.title).join(", ")
  == "Naked single, Hidden single, Pointing, Claiming, Naked pair, Hidden pair, Naked triple, "
    + "Hidden triple, X-wing, Y-wing, Swordfish, X-chain, XY-chain, Mixed chain"

// Four 1s leave the top left box just A1 for its own.
const cornered = "......... ...1..... ......1.. .1....... ......... ......... ..1......"

test "a digit with one place in a box is a hidden single" {
  step = next_step(Board(grid_of(cornered))) else panic("there's a step")
  expect step.technique == :hidden_single and step.deduction.placed == mark("A1", 1)
}

test "a naked single comes first, wherever it is" {
  step = next_step(Board(grid_of("{cornered} ......... 23456781."))) else panic("there's a step")
  expect step.technique == :naked_single and step.deduction.placed == mark("I9", 9)
}

expect next_step(Board(grid_of(""))) is none

// What it places, for a single, or else crosses out.
fn findings(deduction: Deduction, board: Board) -> List<Mark> {
  if deduction.placed is some(placed) { [placed] } else { deduction.crossed_out(board) }
}

// Chains have no patterns to list, and are compared with the textbook in chains.tests.
fn expect_as_in_textbook(board: Board) {
  for technique in Technique.all {
    if technique.chain_kind() is not none { continue }
    found = technique.patterns(board).flat_map(it => findings(Deduction(board, it), board))
    expect (technique, Set.of(found)) == (technique, Set.of(textbook.finds(technique, board)))
  }
}

test "all through a solve, each technique finds just what the textbook says" {
  set_time_limit(120s)
  puzzle = each(puzzles.all)
  for board in solve(Board(grid_of(puzzle.clues))).boards { expect_as_in_textbook(board) }
}

test "a drawn puzzle's steps are the textbook's easiest, until it too runs out" (
  seed: u64,
  kind: Kind,
) {
  set_time_limit(120s)
  replay = solve(Board(draw(seed, kind).clues))
  for i, board in replay.boards {
    easiest = Technique.all.first_where(it => not textbook.finds(it, board).is_empty())
    expect replay.steps.get(i)?.technique == easiest
    step = replay.steps.get(i) else break
    expected = textbook.finds(step.technique, board)
    expect findings(step.deduction, board).all(found => expected.has(found))
    if step.technique.chain_kind() is some(chain_kind) {
      chain = step.deduction.chain
      (near, far) = (chain[0].first, chain[chain.size - 1].second)
      expect textbook.is_chain(chain, board) and textbook.kind_of(chain) == chain_kind
      expect chain.size == textbook.fewest_either_ors(chain_kind, board)
      expect step.deduction.crossed_out(board) == textbook.lost_to_ends(near, far, board)
    }
  }
}

test "on a thinned board, each technique finds just what the textbook says" (seed: u64) {
  set_time_limit(120s)
  expect_as_in_textbook(thinned_board(seed))
}

test "thinned boards give every technique something to find" {
  boards = List.filled_by(20, seed => thinned_board(u64(seed)))
  for technique in Technique.all {
    expect boards.count(board => not textbook.finds(technique, board).is_empty()) >= 5
  }
}

test "between them, the test puzzles use every technique" {
  steps = puzzles.all.flat_map(puzzle => solve(Board(grid_of(puzzle.clues))).steps)
  expect Set.of(steps.map(step => step.technique)) == Set.of(Technique.all)
}
