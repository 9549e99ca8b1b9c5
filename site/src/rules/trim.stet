// Cuts a replay down to the steps that one square needs.
import ./board { Board, Need, options_are_exact }
import ./deduction { Deduction, Reason }
import ./definitions {
  a_single_has_no_rival, are_only_places, are_singles_in_turn, has_no_rival, is_chain, is_either_or,
  is_single,
}
import ./grid { Digit, EitherOr, Mark, Solution, Square, clash }
import ./replay { Replay, fills_once, is_by_the_book }
import ./search { solutions_of }
import ./techniques { Step }

part trim/routes
part trim/head_starts
part trim/specs
part proofs/excerpt
part proofs/singles
part proofs/trim

// `origins` has each step's position in the whole replay, or for a single, that of the step that
// fills the same square.
pub data Trimmed { replay: Replay, origins: List<Int> }

// The result is a Replay like any other, so each of its steps has its evidence on its own boards.
pub fn trim(whole: Replay, square: Square) -> Trimmed? {
  claim (result is none) == not whole.steps.any(step => step.fills(square))
  claim if result is some(Trimmed { replay, origins }) {
    replay.start() == whole.start()
      and is_excerpt(replay.steps, whole.steps, origins)
      and replay.steps.last() is some(last)
      and last.fills(square)
  }

  // It never goes on once a single of any kind could fill the square.
  claim if result?.replay is some(replay)
      and replay.steps.last()?.deduction.placed is some(answer) {
    every i in 0..replay.steps.size - 1 {
      not has_no_rival(replay.boards[i], answer)
        and every need: Need { replay.boards[i].options(need) != [answer] }
    }
  }

  // Leave out any step, and the rest no longer follow.
  claim if result is some(Trimmed { replay, origins }) {
    every i in 0..origins.size - 1 {
      not can_follow(replay.boards[i], whole.steps, origins[i + 1..])
    }
  }

  // The same, by what the steps say and not by the code's own test.
  claim if result?.replay is some(replay) {
    (every i in 0..replay.steps.size { is_justified(replay.steps[i], replay.boards[i]) })
      and every i in 0..replay.steps.size - 1 {
        not are_justified(replay.steps[i + 1..], replay.boards[i])
      }
  }

  claim if result?.replay is some(replay) {
    every i in 0..replay.steps.size { is_rightly_named(replay.steps[i], replay.boards[i]) }
  }

  // If the whole replay gets to the square by singles alone, so does this one.
  claim every i in 0..whole.steps.size {
    if whole.steps[i].fills(square) and has_only_singles(whole.steps[..i + 1]) {
      result is some(trimmed) and has_only_singles(trimmed.replay.steps)
    }
  }

  // So the steps can be counted without building the replay.
  claim if is_by_the_book(whole) and result is some(trimmed) {
    head_starts_of(whole) returns _ and every i in 0..whole.steps.size {
      if whole.steps[i].fills(square) {
        trimmed.replay.steps.size == route_to(whole, i, head_starts_of(whole)).size
      }
    }
  }

  claim terminates
  claim never panics except ["deep recursion"]
  claim never uses solutions_of

  goal = try whole.steps.find_where(step => step.fills(square))
  proof fills_once(whole, goal)
  origins = route_to(whole, goal, head_starts_of(whole))
  var replay = Replay(whole.start())
  for i, origin in origins {
    // The rest of the route still follows from here, and has nothing to spare.
    invariant can_follow(replay.end(), whole.steps, origins[i..])
      and has_no_spare(replay.end(), whole.steps, origins[i..])
    invariant replay.steps.size == i
    invariant every k in 0..i { stands_for(replay.steps[k], whole.steps[origins[k]]) }
    invariant every k in 0..min(i, origins.size - 1) {
      not can_follow(replay.boards[k], whole.steps, origins[k + 1..])
        and not can_take(replay.boards[k], whole.steps[goal])
    }

    proof stops_in_time(replay.end(), whole.steps, origins[i..])
    spec planned = board_after_step(replay.end(), whole.steps[origin])
    replay.add(argued_on(replay.end(), whole.steps[origin]))
    proof still_follows(planned, replay.end(), whole.steps, origins[i + 1..])
    proof had_no_spare(replay.end(), planned, whole.steps, origins[i + 1..])
  }

  prove every i in 0..origins.size - 1 {
    not are_justified(replay.steps[i + 1..], replay.boards[i])
  } by {
    justified_steps_follow(replay.boards[i], replay.steps[i + 1..], whole.steps, origins[i + 1..])
  }

  Trimmed { replay, origins }
}

// A single is argued afresh, since the whole replay's reason for it may not hold on this board.
fn argued_on(board: Board, step: Step) -> Step {
  proved require can_take(board, step)
  claim result.deduction.follows_from(board) and is_justified(result, board)
  claim stands_for(result, step) and is_rightly_named(result, board)
  claim every mark: Mark {
    result.deduction.applied_to(board).has(mark) == board_after_step(board, step).has(mark)
  }

  mark = step.deduction.placed else return step
  need = board.need_forcing(mark) else panic("it can be taken")
  Step {
    technique: if need is :digit_for(_) { :naked_single } else { :hidden_single },
    deduction: Deduction.single(need, mark),
  }
}

// If any run of singles reaches a square, the square's replay uses nothing harder.
pub proof fn singles_are_enough(whole: Replay, run: [Mark], square: Square) {
  require is_by_the_book(whole) and whole.start().is_solvable()
  require are_singles_in_turn(run, whole.start()) and run.last()?.square == square
  claim trim(whole, square) is some(trimmed) and has_only_singles(trimmed.replay.steps)

  places_by_singles(whole, run)
}

// If a run of three singles or fewer reaches a square, the square's replay is no longer than that.
pub proof fn takes_the_fewest_singles(whole: Replay, run: [Mark], square: Square) {
  require is_by_the_book(whole) and whole.start().is_solvable()
  require are_singles_in_turn(run, whole.start()) and run.last()?.square == square
  require run.size <= 3
  claim if trim(whole, square) returns some(trimmed) { trimmed.replay.steps.size <= run.size }

  if not (head_starts_of(whole) returns _) { return }
  places_by_singles(whole, run)
  answer = run[run.size - 1]
  goal = whole.steps.find_where(step => step.deduction.placed == answer) else never
  head_starts = head_starts_of(whole)
  some_head_start_leads_to(whole, head_starts, head_starts[0], run, goal)
}

// A square's replay has other pencil marks than the whole replay, but its chains are there to see.
pub proof fn chains_are_on_their_boards(whole: Replay, square: Square) {
  require is_by_the_book(whole)
  claim if trim(whole, square) returns some(trimmed) {
    every i in 0..trimmed.replay.steps.size {
      has_its_chain(trimmed.replay.steps[i].deduction, trimmed.replay.boards[i])
    }
  }

  if trim(whole, square) returns some(trimmed) {
    prove every i in 0..trimmed.replay.steps.size {
      has_its_chain(trimmed.replay.steps[i].deduction, trimmed.replay.boards[i])
    } by {
      if not has_only_singles(trimmed.replay.steps) {
        excerpt_has_its_chain(whole, trimmed.replay, trimmed.origins, i)
      }
    }
  }
}
