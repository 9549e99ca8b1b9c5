import ./drawn { thinned_board }
import ./helpers { chain_of, grid_of }
import ./puzzles
import ./textbook

const x_chain_board = Board(grid_of(puzzles.with_x_chain.clues))

test "two either-ors on one digit make a chain" {
  expect shortest_chain(x_chain_board, :one_digit) == chain_of("I5:3 C5:3, C7:3 G7:3")
}

test "a blank grid and a full one have no chain" {
  board = Board(grid_of(each("", puzzles.with_x_chain.solution)))
  expect ChainKind.all.all(kind => shortest_chain(board, kind) is none)
}

test "the chain that's found is on the board, and the textbook has none shorter" (seed: u64) {
  set_time_limit(120s)
  board = thinned_board(seed)
  for kind in ChainKind.all {
    kinds = ChainKind.all.filter(it => it == kind or kind == :mixed)
    found = shortest_chain(board, kind)
    expect found?.size == kinds.filter_map(it => textbook.fewest_either_ors(it, board)).min()
    chain = found else continue
    expect textbook.is_chain(chain, board) and kinds.has(textbook.kind_of(chain))
    expect not textbook.lost_to_ends(chain[0].first, chain[chain.size - 1].second, board).is_empty()
  }
}
