// Where each technique's pattern appears on a board. A pattern is just a list of needs, and may
// well have nothing left to cross out.
import ./board { Board, Need, house_needs, square_needs }

pub type Pattern = List<Need>

pub fn naked_singles(board: Board) -> List<Pattern> { singles(board, square_needs) }
pub fn hidden_singles(board: Board) -> List<Pattern> { singles(board, house_needs) }

fn singles(board: Board, needs: [Need]) -> List<Pattern> {
  needs.filter(need => is_single(board, need)).map(need => [need])
}

// The need has just one option, which hasn't been written in yet.
pub fn is_single(board: Board, need: Need) -> Bool {
  [mark] = board.options(need) else return false
  board.is_open(mark.square)
}
