// A run of steps, with the board as it stood before and after each. Going back is only a matter of
// showing an earlier board, so there's no undoing to get wrong.
import ./board { Board, count_falls }
import ./deduction { Deduction }
import ./definitions { yields_nothing }
import ./grid { Digit, Mark, Solution, Square, all_marks, all_squares, is_listed }
import ./search { solutions_of }
import ./techniques { Step, Technique, next_step }

part proofs/replay

pub type Replay { pub readonly steps: List<Step>, pub readonly boards: List<Board> }
  claim @boards.size == @steps.size + 1
  // Each step's evidence is on the board before it, and nothing else changes the board.
  claim every i in 0..@steps.size {
    @steps[i].deduction.follows_from(@boards[i])
      and @boards[i + 1] == @steps[i].deduction.applied_to(@boards[i])
  }
  // No step ever crosses out one of the solution's digits, or writes any other.
  claim every solution: Solution {
    if @boards[0].allows(solution) {
      every board in @boards { board.allows(solution) }
    }
  }

pub fn Replay.new(start: Board) -> Replay { Replay { steps: [], boards: [start] } }

pub fn Replay.start(self) -> read Board { @boards[0] }
pub fn Replay.end(self) -> read Board { @boards[@steps.size] }

pub spec fn Replay.has_reasoned_out(self, square: Square, digit: Digit) -> Bool {
  any step in @steps { step.deduction.placed == Mark { square, digit } }
}

pub fn Replay.digit_placed_in(self, square: Square) -> Digit? {
  claim (result is none) == not @steps.any(step => step.fills(square))
  claim if result is some(digit) { @has_reasoned_out(square, digit) }
  claim every solution: Solution {
    if @start().allows(solution) and result is some(digit) { digit == solution.digits[square] }
  }

  at = try @steps.find_where(step => step.fills(square))
  @steps[at].deduction.placed?.digit
}

pub fn Replay.add(edit self, take step: Step) {
  proved require step.deduction.follows_from(@end())

  after = step.deduction.applied_to(@end())
  @boards.push(after)
  @steps.push(step)
}

// Each step is the simplest on its board, and there's none left to take at the end.
pub spec fn is_simplest_first(replay: Replay) -> Bool {
  next_step(replay.end()) is none
    and every i in 0..replay.steps.size { next_step(replay.boards[i]) == replay.steps[i] }
}

// The same, by the techniques' definitions. No board has a mark that one of its digits blocks.
pub spec fn is_by_the_book(replay: Replay) -> Bool {
  (every board in replay.boards { board.is_tidy() })
    and (every i in 0..replay.steps.size { replay.steps[i].is_easiest_on(replay.boards[i]) })
    and every technique: Technique { yields_nothing(technique, replay.end()) }
}

// Reasons until the board is full, or the techniques run out.
pub fn solve(start: Board) -> Replay {
  claim result.start() == start
  claim is_simplest_first(result)
  claim if start.is_tidy() { is_by_the_book(result) }
  claim terminates
  claim never uses solutions_of

  var replay = Replay(start)
  while next_step(replay.end()) is some(step) {
    invariant if start.is_tidy() {
      (every board in replay.boards { board.is_tidy() })
        and every i in 0..replay.steps.size { replay.steps[i].is_easiest_on(replay.boards[i]) }
    }

    decreases work_left(replay.end())

    proof news_is_progress(step.deduction, replay.end())
    proof stays_tidy(step, replay.end())
    replay.add(step)
  }

  replay
}
