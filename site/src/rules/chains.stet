// Finds the shortest chain that crosses something out. There are too many chains to list. So for
// each mark, it only follows which either-ors can be reached from those that clash with that mark.
import ./board { Board, Need }
import ./definitions { are_only_places, has_just, is_either_or, is_lost_to_chain, technique_of }
import ./grid { Digit, EitherOr, House, Mark, all_marks, clash, is_listed }

part proofs/chains

// The most either-ors that a chain may have.
pub const longest_chain = 5

pub type ChainKind = one_digit | squares | mixed

// A mixed chain is looked for among all chains. So it's only sure to be mixed if the other two
// kinds find nothing, and they're always tried first.
pub fn shortest_chain(board: Board, kind: ChainKind) -> List<EitherOr>? {
  claim if result is some(chain) {
    any mark: Mark { kind.crosses_out(chain, board, mark) }
  }

  claim every other: List<EitherOr> {
    every mark: Mark {
      if kind.crosses_out(other, board, mark) { result is some(chain) and chain.size <= other.size }
    }
  }

  web = Web(board, kind)
  prove every mark: Mark { all_marks.has(mark) } by { is_listed(mark) }
  marks = all_marks.filter(mark => board.is_penciled(mark))
  starts = marks.map(mark => web.starts_against(mark))
  for size in 2..=longest_chain {
    invariant every other: List<EitherOr> {
      every mark: Mark {
        if kind.crosses_out(other, board, mark) { other.size >= size }
      }
    }

    for i, mark in marks {
      invariant every other: List<EitherOr> {
        every k in 0..i {
          if kind.crosses_out(other, board, marks[k]) { other.size != size }
        }
      }

      if web.walk(starts[i], size, mark) is some(chain) { return chain }
    }
  }

  none
}

// It's a chain that the search for this kind looks through, and both of its ends clash with the
// mark.
pub spec fn ChainKind.crosses_out(self, chain: [EitherOr], board: Board, mark: Mark) -> Bool {
  2 <= chain.size <= longest_chain
    and (every it in chain { board.offers(it) and @can_use(it) })
    and (every i in 1..chain.size { @can_join(chain[i - 1], chain[i]) })
    and board.is_penciled(mark)
    and clash(chain[0].first, mark)
    and clash(chain[chain.size - 1].second, mark)
}

fn ChainKind.can_use(self, either_or: EitherOr) -> Bool {
  match self {
    :one_digit => either_or.first.digit == either_or.second.digit
    :squares => either_or.first.square == either_or.second.square
    :mixed => true
  }
}

fn ChainKind.can_join(self, before: EitherOr, after: EitherOr) -> Bool {
  clash(before.second, after.first)
    and (self != :one_digit or before.second.digit == after.first.digit)
}

// The either-ors that one kind of chain can use, and the positions of those that can follow each.
type Web { kind: ChainKind, either_ors: List<EitherOr>, next: List<List<Int>> }
  claim @next.size == @either_ors.size
  claim every i in 0..@next.size {
    every k: Int {
      @next[i].has(k)
        == (0 <= k < @either_ors.size and @kind.can_join(@either_ors[i], @either_ors[k]))
    }
  }

fn Web.new(board: Board, kind: ChainKind) -> Web {
  claim result.kind == kind
  claim every it: EitherOr {
    result.either_ors.has(it) == (board.offers(it) and kind.can_use(it))
  }

  either_ors = board.either_ors().filter(it => kind.can_use(it))
  next = either_ors.map(before => positions_where(either_ors, it => kind.can_join(before, it)))
  Web { kind, either_ors, next }
}

fn positions_where(either_ors: [EitherOr], fits: fn(EitherOr) -> Bool) -> List<Int> {
  claim every i: Int {
    result.has(i) == (0 <= i < either_ors.size and fits(either_ors[i]))
  }

  var positions = List<Int>()
  for i, either_or in either_ors {
    if fits(either_or) { positions.push(i) }
  }

  positions
}

fn Web.starts_against(self, mark: Mark) -> List<Int> {
  positions_where(@either_ors, it => clash(it.first, mark))
}

// That many either-ors in a row, from one of the starts to a far end that clashes with the mark.
fn Web.walk(self, starts: [Int], size: Int, mark: Mark) -> List<EitherOr>? {
  proved require size >= 1 and every i in starts { 0 <= i < @either_ors.size }
  claim if result is some(chain) { chain.size == size and @is_walk(chain, starts, mark) }
  claim every chain: List<EitherOr> {
    if chain.size == size and @is_walk(chain, starts, mark) { result is not none }
  }

  decreases size

  if starts.is_empty() { return none }
  if size == 1 {
    last = try starts.first_where(i => clash(@either_ors[i].second, mark))
    return [@either_ors[last]]
  }

  later = @following(starts)
  prove every chain: List<EitherOr> {
    if chain.size == size and @is_walk(chain, starts, mark) {
      any rest: List<EitherOr> { rest.size == size - 1 and @is_walk(rest, later, mark) }
    }
  } by {
    if chain.size == size and @is_walk(chain, starts, mark) {
      rest: List<EitherOr> = chain[1..]
      prove @is_walk(rest, later, mark)
    }
  }

  rest = try @walk(later, size - 1, mark)
  first = starts.first_where(i => @kind.can_join(@either_ors[i], rest[0])) else never
  [@either_ors[first]] + rest
}

spec fn Web.is_walk(self, chain: [EitherOr], starts: [Int], mark: Mark) -> Bool {
  not chain.is_empty()
    and (any i in starts { @either_ors.get(i) == chain[0] })
    and (every it in chain { @either_ors.has(it) })
    and (every i in 1..chain.size { @kind.can_join(chain[i - 1], chain[i]) })
    and clash(chain[chain.size - 1].second, mark)
}

// Those that can follow any of these. Each comes once, which keeps a long walk from multiplying.
fn Web.following(self, positions: [Int]) -> List<Int> {
  proved require every i in positions { 0 <= i < @either_ors.size }
  claim every k: Int {
    result.has(k) == any i in positions { @next[i].has(k) }
  }

  var found = List<Int>(), is_found = List.filled(@either_ors.size, false)
  for position in positions {
    invariant every k in 0..is_found.size { is_found[k] == found.has(k) }

    spec earlier = found
    for n, next in @next[position] {
      invariant every k: Int {
        found.has(k) == (earlier.has(k) or @next[position][..n].has(k))
      }

      if is_found[next] { continue }
      is_found[next] = true
      found.push(next)
    }
  }

  found
}
