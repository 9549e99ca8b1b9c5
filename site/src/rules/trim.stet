// Cuts a replay down to the steps that one square needs.
import ./board { Need }
import ./grid { Mark, Square }
import ./replay { Replay }
import ./techniques { Step }

// `origins` has each step's position in the whole replay.
pub data Trimmed { replay: Replay, origins: List<Int> }

// The result is a Replay like any other, so each of its steps has its evidence on its own boards.
pub fn trim(whole: Replay, square: Square) -> Trimmed? {
  claim (result is none) == not whole.steps.any(step => step.fills(square))
  claim if result is some(Trimmed { replay, origins }) {
    replay.start() == whole.start()
      and is_excerpt(replay.steps, whole.steps, origins)
      and replay.steps.last() is some(last)
      and last.fills(square)
  }

  // It never goes on once a single of any kind could fill the square.
  claim if result?.replay is some(replay)
      and replay.steps.last()?.deduction.placed is some(answer) {
    every i in 0..replay.steps.size - 1 {
      every need: Need { replay.boards[i].options(need) != [answer] }
    }
  }

  goal = try whole.steps.find_where(step => step.fills(square))
  origins = steps_behind(whole, goal)
  var replay = Replay(whole.start())
  for i, origin in origins {
    invariant every mark: Mark {
      if rely_on(whole.steps, origins[i..], mark) { not replay.end().has(mark) }
    }

    invariant replay.steps.size == i
      and every k in 0..i { replay.steps[k] == whole.steps[origins[k]] }

    replay.add(whole.steps[origin])
  }

  Trimmed { replay, origins }
}

// The positions of the goal and of the steps that it needs, in order. It works backward, and keeps
// a step only if that's the earliest to cross out a mark that the kept steps still need gone.
pub fn steps_behind(whole: Replay, goal: Int) -> List<Int> {
  require 0 <= goal < whole.steps.size
  claim result.last() == goal and are_rising(result, 0, goal + 1)
  claim every mark: Mark {
    if rely_on(whole.steps, result, mark) { not whole.start().has(mark) }
  }

  var kept: List<Int> = [goal], in_the_way = whole.steps[goal].deduction.relies_on
  for i in reverse 0..goal {
    invariant kept.last() == goal and are_rising(kept, i, goal + 1)
    invariant every mark: Mark {
      if rely_on(whole.steps, kept, mark) { in_the_way.has(mark) }
    }

    invariant every mark in in_the_way { not whole.boards[i].has(mark) }

    if not in_the_way.any(mark => whole.boards[i].has(mark)) { continue }
    deduction = whole.steps[i].deduction
    in_the_way = deduction.relies_on + in_the_way.filter(mark => not deduction.rules_out.has(mark))
    kept = [i] + kept
  }

  kept
}

// Whether the steps at these positions need the mark to be gone before they begin.
spec fn rely_on(steps: [Step], positions: [Int], mark: Mark) -> Bool {
  first = positions.first() else return false
  step = steps.get(first) else return false
  step.deduction.relies_on.has(mark)
    or (not step.deduction.rules_out.has(mark) and rely_on(steps, positions[1..], mark))
}

spec fn is_excerpt(part: [Step], whole: [Step], positions: [Int]) -> Bool {
  part.size == positions.size
    and are_rising(positions, 0, whole.size)
    and every i in 0..part.size { part[i] == whole[positions[i]] }
}

spec fn are_rising(positions: [Int], from: Int, to: Int) -> Bool {
  (every position in positions { from <= position < to })
    and every i in 1..positions.size { positions[i - 1] < positions[i] }
}
