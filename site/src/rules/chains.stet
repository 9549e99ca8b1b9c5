// Finds the shortest chain that crosses something out. There can be millions of chains, but all
// that matters about a part of one is where it starts and what its far end clashes with.
import ./board { Board, house_needs, square_needs }
import ./grid { EitherOr, Mark, all_marks, clash }

// The most either-ors that a chain may have.
pub const longest_chain = 5

pub type ChainKind = one_digit | squares | mixed

// A mixed chain is looked for among all chains. So it's only sure to be mixed if the other two
// kinds find nothing, and they're always tried first.
pub fn shortest_chain(board: Board, kind: ChainKind) -> List<EitherOr>? {
  web = Web(board, kind)
  var shortest: List<EitherOr>? = none
  for mark in all_marks {
    if not board.is_penciled(mark) { continue }
    limit = shortest.map(chain => chain.size - 1) else longest_chain
    if web.shortest_against(mark, limit) is some(chain) { shortest = chain }
  }

  shortest
}

fn ChainKind.can_use(self, either_or: EitherOr) -> Bool {
  match self {
    :one_digit => either_or.first.digit == either_or.second.digit
    :squares => either_or.first.square == either_or.second.square
    :mixed => true
  }
}

fn ChainKind.can_join(self, before: EitherOr, after: EitherOr) -> Bool {
  clash(before.second, after.first)
    and (self != :one_digit or before.second.digit == after.first.digit)
}

// The either-ors that one kind of chain can use, and the positions of those that can follow each.
type Web { kind: ChainKind, either_ors: List<EitherOr>, next: List<List<Int>> }

fn Web.new(board: Board, kind: ChainKind) -> Web {
  all = (square_needs + house_needs).flat_map(need => board.either_ors_for(need))
  either_ors = all.filter(it => kind.can_use(it))
  Web { kind, either_ors, next: either_ors.map(it => followers(it, either_ors, kind)) }
}

fn followers(before: EitherOr, either_ors: [EitherOr], kind: ChainKind) -> List<Int> {
  var positions = List<Int>()
  for i, after in either_ors {
    if kind.can_join(before, after) { positions.push(i) }
  }

  positions
}

// A tail is the last few either-ors of a chain whose far end clashes with some mark. Each either-or
// needs just one tail of each size that starts with it, since any other would do no better.
type Tail = List<EitherOr>

// The shortest chain whose ends both clash with the mark, if it has at most `limit` either-ors.
fn Web.shortest_against(self, mark: Mark, limit: Int) -> List<EitherOr>? {
  var tails: List<Tail?> =
    @either_ors.map(it => if clash(it.second, mark) { some([it]) } else { none })
  for _ in 1..limit {
    tails = List.filled_by(@either_ors.size, i => @longer_tail(i, tails))
    for tail in tails {
      if tail is some(chain) and clash(chain[0].first, mark) { return chain }
    }
  }

  none
}

fn Web.longer_tail(self, start: Int, tails: [Tail?]) -> Tail? {
  for next in @next[start] {
    if tails[next] is some(tail) { return [@either_ors[start]] + tail }
  }

  none
}
