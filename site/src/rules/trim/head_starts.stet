// Trying every short run of singles, which is how a near square gets its shortest replay.
part of trim

// Some singles that a replay could begin with, and the board after them.
pub type HeadStart { route: List<Int>, board: Board }

// Every head start of up to two singles, with the shortest first. All of the squares can share
// these.
pub fn head_starts_of(whole: Replay) -> List<HeadStart> {
  claim every head_start in result { is_head_start(head_start, whole) }
  claim are_shortest_first(result) and are_all_head_starts(result, whole)
  claim never panics

  empty = HeadStart { route: [], board: whole.start() }
  ones = with_one_more(whole, empty)
  twos = ones.flat_map(head_start => with_one_more(whole, head_start))
  spec all = [empty] + ones + twos
  proof still_go_on(ones, all, empty, whole.steps)
  prove every head_start in ones { go_on_from(all, head_start, whole.steps) } by {
    still_go_on(with_one_more(whole, head_start), all, head_start, whole.steps)
  }

  [empty] + ones + twos
}

fn with_one_more(whole: Replay, head_start: HeadStart) -> List<HeadStart> {
  proved require is_head_start(head_start, whole)
  claim every found in result {
    is_head_start(found, whole) and found.route.size == head_start.route.size + 1
  }

  claim go_on_from(result, head_start, whole.steps)

  var longer = List<HeadStart>()
  for i, step in whole.steps {
    mark = step.deduction.placed else continue
    if head_start.board.is_open(mark.square) and can_take(head_start.board, step) {
      route = head_start.route + [i]
      proof one_more_follows(whole.start(), whole.steps, head_start.route, i, route)
      longer.push(HeadStart { route, board: board_after_step(head_start.board, step) })
    }
  }

  longer
}
