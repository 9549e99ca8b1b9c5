// Cuts a replay down to the steps that one square needs.
import ./board { Board, Need, options_are_exact }
import ./deduction { Deduction, Reason }
import ./definitions {
  a_single_has_no_rival, are_only_places, are_singles_in_turn, has_no_rival, is_chain, is_either_or,
  is_single,
}
import ./grid { Digit, EitherOr, Mark, Solution, Square, clash }
import ./replay { Replay, fills_once, is_by_the_book }
import ./search { solutions_of }
import ./techniques { Step }

part proofs/excerpt
part proofs/singles
part proofs/trim

// `origins` has each step's position in the whole replay, or for a single, that of the step that
// fills the same square.
pub data Trimmed { replay: Replay, origins: List<Int> }

// The result is a Replay like any other, so each of its steps has its evidence on its own boards.
pub fn trim(whole: Replay, square: Square) -> Trimmed? {
  claim (result is none) == not whole.steps.any(step => step.fills(square))
  claim if result is some(Trimmed { replay, origins }) {
    replay.start() == whole.start()
      and is_excerpt(replay.steps, whole.steps, origins)
      and replay.steps.last() is some(last)
      and last.fills(square)
  }

  // It never goes on once a single of any kind could fill the square.
  claim if result?.replay is some(replay)
      and replay.steps.last()?.deduction.placed is some(answer) {
    every i in 0..replay.steps.size - 1 {
      not has_no_rival(replay.boards[i], answer)
        and every need: Need { replay.boards[i].options(need) != [answer] }
    }
  }

  // Leave out any step, and the rest no longer follow.
  claim if result is some(Trimmed { replay, origins }) {
    every i in 0..origins.size - 1 {
      not can_follow(replay.boards[i], whole.steps, origins[i + 1..])
    }
  }

  // The same, by what the steps say and not by the code's own test.
  claim if result?.replay is some(replay) {
    (every i in 0..replay.steps.size { is_justified(replay.steps[i], replay.boards[i]) })
      and every i in 0..replay.steps.size - 1 {
        not are_justified(replay.steps[i + 1..], replay.boards[i])
      }
  }

  claim if result?.replay is some(replay) {
    every i in 0..replay.steps.size { is_rightly_named(replay.steps[i], replay.boards[i]) }
  }

  // If the whole replay gets to the square by singles alone, so does this one.
  claim every i in 0..whole.steps.size {
    if whole.steps[i].fills(square) and has_only_singles(whole.steps[..i + 1]) {
      result is some(trimmed) and has_only_singles(trimmed.replay.steps)
    }
  }

  // So the steps can be counted without building the replay.
  claim if is_by_the_book(whole) and result is some(trimmed) {
    head_starts_of(whole) returns _ and every i in 0..whole.steps.size {
      if whole.steps[i].fills(square) {
        trimmed.replay.steps.size == route_to(whole, i, head_starts_of(whole)).size
      }
    }
  }

  claim terminates
  claim never panics except ["deep recursion"]
  claim never uses solutions_of

  goal = try whole.steps.find_where(step => step.fills(square))
  proof fills_once(whole, goal)
  origins = route_to(whole, goal, head_starts_of(whole))
  var replay = Replay(whole.start())
  for i, origin in origins {
    // The rest of the route still follows from here, and has nothing to spare.
    invariant can_follow(replay.end(), whole.steps, origins[i..])
      and has_no_spare(replay.end(), whole.steps, origins[i..])
    invariant replay.steps.size == i
    invariant every k in 0..i { stands_for(replay.steps[k], whole.steps[origins[k]]) }
    invariant every k in 0..min(i, origins.size - 1) {
      not can_follow(replay.boards[k], whole.steps, origins[k + 1..])
        and not can_take(replay.boards[k], whole.steps[goal])
    }

    proof stops_in_time(replay.end(), whole.steps, origins[i..])
    spec planned = board_after_step(replay.end(), whole.steps[origin])
    replay.add(argued_on(replay.end(), whole.steps[origin]))
    proof still_follows(planned, replay.end(), whole.steps, origins[i + 1..])
    proof had_no_spare(replay.end(), planned, whole.steps, origins[i + 1..])
  }

  prove every i in 0..origins.size - 1 {
    not are_justified(replay.steps[i + 1..], replay.boards[i])
  } by {
    justified_steps_follow(replay.boards[i], replay.steps[i + 1..], whole.steps, origins[i + 1..])
  }

  Trimmed { replay, origins }
}

// If any run of singles reaches a square, the square's replay uses nothing harder.
pub proof fn singles_are_enough(whole: Replay, run: [Mark], square: Square) {
  require is_by_the_book(whole) and whole.start().is_solvable()
  require are_singles_in_turn(run, whole.start()) and run.last()?.square == square
  claim trim(whole, square) is some(trimmed) and has_only_singles(trimmed.replay.steps)

  places_by_singles(whole, run)
}

// If a run of three singles or fewer reaches a square, the square's replay is no longer than that.
pub proof fn takes_the_fewest_singles(whole: Replay, run: [Mark], square: Square) {
  require is_by_the_book(whole) and whole.start().is_solvable()
  require are_singles_in_turn(run, whole.start()) and run.last()?.square == square
  require run.size <= 3
  claim if trim(whole, square) returns some(trimmed) { trimmed.replay.steps.size <= run.size }

  if not (head_starts_of(whole) returns _) { return }
  places_by_singles(whole, run)
  answer = run[run.size - 1]
  goal = whole.steps.find_where(step => step.deduction.placed == answer) else never
  head_starts = head_starts_of(whole)
  some_head_start_leads_to(whole, head_starts, head_starts[0], run, goal)
}

// A square's replay has other pencil marks than the whole replay, but its chains are there to see.
pub proof fn chains_are_on_their_boards(whole: Replay, square: Square) {
  require is_by_the_book(whole)
  claim if trim(whole, square) returns some(trimmed) {
    every i in 0..trimmed.replay.steps.size {
      has_its_chain(trimmed.replay.steps[i].deduction, trimmed.replay.boards[i])
    }
  }

  if trim(whole, square) returns some(trimmed) {
    prove every i in 0..trimmed.replay.steps.size {
      has_its_chain(trimmed.replay.steps[i].deduction, trimmed.replay.boards[i])
    } by {
      if not has_only_singles(trimmed.replay.steps) {
        excerpt_has_its_chain(whole, trimmed.replay, trimmed.origins, i)
      }
    }
  }
}

// Any chain is one on this board, and each square or house that it names has just those two marks.
spec fn has_its_chain(deduction: Deduction, board: Board) -> Bool {
  chain = deduction.chain
  chain.is_empty()
    or (is_chain(board, chain)
      and every k in 0..chain.size { board.leaves_two(chain[k], deduction.reasons[k].need) })
}

// A single is argued afresh, since the whole replay's reason for it may not hold on this board.
fn argued_on(board: Board, step: Step) -> Step {
  proved require can_take(board, step)
  claim result.deduction.follows_from(board) and is_justified(result, board)
  claim stands_for(result, step) and is_rightly_named(result, board)
  claim every mark: Mark {
    result.deduction.applied_to(board).has(mark) == board_after_step(board, step).has(mark)
  }

  mark = step.deduction.placed else return step
  need = board.need_forcing(mark) else panic("it can be taken")
  Step {
    technique: if need is :digit_for(_) { :naked_single } else { :hidden_single },
    deduction: Deduction.single(need, mark),
  }
}

// Which of the whole replay's steps to take, to end with the one at `goal`.
pub fn route_to(whole: Replay, goal: Int, head_starts: [HeadStart]) -> List<Int> {
  require whole.steps.get(goal)?.deduction.placed is not none
  proved require every head_start in head_starts { is_head_start(head_start, whole) }
  claim result.last() == goal and are_in(result, whole.steps)
  claim are_ordered_within(result, 0, goal + 1) or picks_only_singles(result, whole.steps)
  claim can_follow(whole.start(), whole.steps, result)
  claim has_no_spare(whole.start(), whole.steps, result)

  claim if are_shortest_first(head_starts) {
    every head_start in head_starts {
      if can_take(head_start.board, whole.steps[goal]) { result.size <= head_start.route.size + 1 }
    }
  }

  if head_starts.first_where(it => can_take(it.board, whole.steps[goal])) is some(head_start) {
    route = head_start.route + [goal]
    proof one_more_follows(whole.start(), whole.steps, head_start.route, goal, route)
    return without_spares(whole.start(), whole.steps, route)
  }

  behind = steps_behind(whole, goal)
  proof excerpt_follows(whole.start(), whole.steps, behind)
  without_spares(whole.start(), whole.steps, behind)
}

// Some singles that a replay could begin with, and the board after them.
pub type HeadStart { route: List<Int>, board: Board }

// Every head start of up to two singles, with the shortest first. All of the squares can share
// these.
pub fn head_starts_of(whole: Replay) -> List<HeadStart> {
  claim every head_start in result { is_head_start(head_start, whole) }
  claim are_shortest_first(result) and are_all_head_starts(result, whole)
  claim never panics

  empty = HeadStart { route: [], board: whole.start() }
  ones = with_one_more(whole, empty)
  twos = ones.flat_map(head_start => with_one_more(whole, head_start))
  spec all = [empty] + ones + twos
  proof still_go_on(ones, all, empty, whole.steps)
  prove every head_start in ones { go_on_from(all, head_start, whole.steps) } by {
    still_go_on(with_one_more(whole, head_start), all, head_start, whole.steps)
  }

  [empty] + ones + twos
}

fn with_one_more(whole: Replay, head_start: HeadStart) -> List<HeadStart> {
  proved require is_head_start(head_start, whole)
  claim every found in result {
    is_head_start(found, whole) and found.route.size == head_start.route.size + 1
  }

  claim go_on_from(result, head_start, whole.steps)

  var longer = List<HeadStart>()
  for i, step in whole.steps {
    mark = step.deduction.placed else continue
    if head_start.board.is_open(mark.square) and can_take(head_start.board, step) {
      route = head_start.route + [i]
      proof one_more_follows(whole.start(), whole.steps, head_start.route, i, route)
      longer.push(HeadStart { route, board: board_after_step(head_start.board, step) })
    }
  }

  longer
}

// Leaves out each step that the later ones can do without. They're thinned first, so that no step
// is kept for the sake of one that goes.
fn without_spares(board: Board, steps: [Step], route: [Int]) -> List<Int> {
  proved require are_in(route, steps) and can_follow(board, steps, route)
  claim can_follow(board, steps, result) and has_no_spare(board, steps, result)
  claim result.size <= route.size
  claim result.last() == route.last() and every position in result { route.has(position) }
  claim every from: Int {
    every to: Int {
      if are_ordered_within(route, from, to) { are_ordered_within(result, from, to) }
    }
  }

  if route.size <= 1 { return route }
  later = without_spares(board_after_step(board, steps[route[0]]), steps, route[1..])
  proof had_no_spare(board, board_after_step(board, steps[route[0]]), steps, later)
  if can_follow(board, steps, later) { later } else { [route[0]] + later }
}

fn can_follow(board: Board, steps: [Step], route: [Int]) -> Bool {
  proved require are_in(route, steps)

  next = route.first() else return true
  can_take(board, steps[next])
    and can_follow(board_after_step(board, steps[next]), steps, route[1..])
}

// For a step that fills a square, any single that fills it will do.
fn can_take(board: Board, step: Step) -> Bool {
  claim result == is_justified(step, board)

  if step.deduction.placed is some(mark) {
    proof forced_if_no_rival(board, mark)
    board.need_forcing(mark) is not none
  } else {
    step.deduction.follows_from(board)
  }
}

fn board_after_step(take board: Board, step: Step) -> Board {
  claim every mark: Mark {
    result.has(mark) == ((old board).has(mark) and not removes(step, mark))
  }

  mark = step.deduction.placed else return step.deduction.applied_to(board)
  board.with_placed(mark)
}

// The positions of the goal and of the steps that it needs, in order. It works backward, and keeps
// a step only if that's the earliest to cross out a mark that the kept steps still need gone.
fn steps_behind(whole: Replay, goal: Int) -> List<Int> {
  require 0 <= goal < whole.steps.size
  claim result.last() == goal and are_ordered_within(result, 0, goal + 1)
  claim every mark: Mark {
    if rely_on(whole.steps, result, mark) { not whole.start().has(mark) }
  }

  var kept: List<Int> = [goal], in_the_way = whole.steps[goal].deduction.relies_on
  for i in reverse 0..goal {
    invariant kept.last() == goal and are_ordered_within(kept, i, goal + 1)
    invariant every mark: Mark {
      if rely_on(whole.steps, kept, mark) { in_the_way.has(mark) }
    }

    invariant every mark in in_the_way { not whole.boards[i].has(mark) }

    if not in_the_way.any(mark => whole.boards[i].has(mark)) { continue }
    deduction = whole.steps[i].deduction
    in_the_way = deduction.relies_on + in_the_way.filter(mark => not deduction.rules_out.has(mark))
    kept = [i] + kept
  }

  kept
}

// Whether the steps at these positions need the mark to be gone before they begin.
spec fn rely_on(steps: [Step], positions: [Int], mark: Mark) -> Bool {
  first = positions.first() else return false
  step = steps.get(first) else return false
  step.deduction.relies_on.has(mark)
    or (not step.deduction.rules_out.has(mark) and rely_on(steps, positions[1..], mark))
}

// Any single will do for a square. A pattern must have no options but those that it speaks of.
spec fn is_justified(step: Step, board: Board) -> Bool {
  if step.deduction.placed is some(mark) { return has_no_rival(board, mark) }
  every reason in step.deduction.reasons {
    every mark: Mark { not (reason.leaves_out(mark) and board.has(mark)) }
  }
}

spec fn are_justified(steps: [Step], board: Board) -> Bool {
  first = steps.first() else return true
  is_justified(first, board) and are_justified(steps[1..], board_after_step(board, first))
}

spec fn removes(step: Step, mark: Mark) -> Bool {
  if step.deduction.placed is some(placed) {
    clash(placed, mark)
  } else {
    step.deduction.rules_out.has(mark)
  }
}

spec fn is_excerpt(part: [Step], whole: [Step], positions: [Int]) -> Bool {
  part.size == positions.size
    and (are_ordered_within(positions, 0, whole.size) or has_only_singles(part))
    and every i in 0..part.size { stands_for(part[i], whole[positions[i]]) }
}

spec fn has_only_singles(steps: [Step]) -> Bool {
  every step in steps { step.deduction.placed is not none }
}

spec fn stands_for(step: Step, original: Step) -> Bool {
  if original.deduction.placed is some(mark) {
    step.deduction.placed == mark
  } else {
    step == original
  }
}

// A single is hidden if its square could still hold some other digit, and naked if not.
spec fn is_rightly_named(step: Step, board: Board) -> Bool {
  mark = step.deduction.placed else return true
  step.technique
    == if board.leaves_only(mark, :digit_for(mark.square)) { :naked_single } else { :hidden_single }
}

spec fn are_ordered_within(positions: [Int], from: Int, to: Int) -> Bool {
  (every position in positions { from <= position < to })
    and every i in 1..positions.size { positions[i - 1] < positions[i] }
}
