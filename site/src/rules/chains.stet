// Finds the shortest chain that crosses something out. There are too many chains to list. So for
// each mark, it only follows which either-ors can be reached from those that clash with that mark.
import ./board { Board, house_needs, square_needs }
import ./grid { EitherOr, Mark, all_marks, clash }

// The most either-ors that a chain may have.
pub const longest_chain = 5

pub type ChainKind = one_digit | squares | mixed

// A mixed chain is looked for among all chains. So it's only sure to be mixed if the other two
// kinds find nothing, and they're always tried first.
pub fn shortest_chain(board: Board, kind: ChainKind) -> List<EitherOr>? {
  web = Web(board, kind)
  marks = all_marks.filter(mark => board.is_penciled(mark))
  starts = marks.map(mark => web.starts_against(mark))
  for size in 2..=longest_chain {
    for i, mark in marks {
      if web.walk(starts[i], size, mark) is some(chain) { return chain }
    }
  }

  none
}

fn ChainKind.can_use(self, either_or: EitherOr) -> Bool {
  match self {
    :one_digit => either_or.first.digit == either_or.second.digit
    :squares => either_or.first.square == either_or.second.square
    :mixed => true
  }
}

fn ChainKind.can_join(self, before: EitherOr, after: EitherOr) -> Bool {
  clash(before.second, after.first)
    and (self != :one_digit or before.second.digit == after.first.digit)
}

// The either-ors that one kind of chain can use, and the positions of those that can follow each.
type Web { kind: ChainKind, either_ors: List<EitherOr>, next: List<List<Int>> }

fn Web.new(board: Board, kind: ChainKind) -> Web {
  all = (square_needs + house_needs).flat_map(need => board.either_ors_for(need))
  either_ors = all.filter(it => kind.can_use(it))
  next = either_ors.map(before => positions_where(either_ors, it => kind.can_join(before, it)))
  Web { kind, either_ors, next }
}

fn positions_where(either_ors: [EitherOr], fits: fn(EitherOr) -> Bool) -> List<Int> {
  var positions = List<Int>()
  for i, either_or in either_ors {
    if fits(either_or) { positions.push(i) }
  }

  positions
}

fn Web.starts_against(self, mark: Mark) -> List<Int> {
  positions_where(@either_ors, it => clash(it.first, mark))
}

// That many either-ors in a row, from one of the starts to a far end that clashes with the mark.
fn Web.walk(self, starts: [Int], size: Int, mark: Mark) -> List<EitherOr>? {
  if starts.is_empty() { return none }
  if size == 1 {
    last = try starts.first_where(i => clash(@either_ors[i].second, mark))
    return [@either_ors[last]]
  }

  rest = try @walk(@following(starts), size - 1, mark)
  first = starts.first_where(i => @kind.can_join(@either_ors[i], rest[0])) else never
  [@either_ors[first]] + rest
}

// Those that can follow any of these. Each comes once, which keeps a long walk from multiplying.
fn Web.following(self, positions: [Int]) -> List<Int> {
  var found = List<Int>(), is_found = List.filled(@either_ors.size, false)
  for position in positions {
    for next in @next[position] {
      if is_found[next] { continue }
      is_found[next] = true
      found.push(next)
    }
  }

  found
}
