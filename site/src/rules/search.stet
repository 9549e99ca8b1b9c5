// Counts a puzzle's solutions by trial and error. This is guessing, so it's only used to check what
// was typed in. No technique sees its answer.
import ./board { Board, Need, house_needs, square_needs }
import ./grid { FullGrid, PartGrid, Solution, is_solved }

// The hardest puzzles that were tried take under half of these trials. A sparse grid with no
// solution can take more, and this stops it from freezing the page.
const max_trials = 50_000

const all_needs: List<Need> = square_needs + house_needs

// For each of those, one more than the times that the search has found it with no choice left.
type Weights = [u32; 324]

pub type Solutions = zero | one(Solution) | several | unknown

pub spec fn has_several_solutions(clues: PartGrid) -> Bool {
  any first: Solution {
    any second: Solution {
      first != second and first.completes(clues) and second.completes(clues)
    }
  }
}

pub fn solutions_of(clues: PartGrid, trials: Int = max_trials) -> Solutions {
  claim if result is :zero {
    every solution: Solution { not solution.completes(clues) }
  }

  claim if result is :one(only) {
    every solution: Solution { solution.completes(clues) == (solution == only) }
  }

  claim if result is :several { has_several_solutions(clues) }

  var found = List<Solution>(), trials_left = trials, weights: Weights = [1; 324]
  is_complete = search(Board(clues), edit found, edit trials_left, edit weights)
  if found.size > 1 { return :several }
  if not is_complete { return :unknown }
  if found.first() is some(only) { :one(only) } else { :zero }
}

// Returns false if it stopped early, at a second solution or for lack of trials.
fn search(
  board: Board,
  edit found: List<Solution>,
  edit trials_left: Int,
  edit weights: Weights,
) -> Bool {
  proved require board.is_tidy()
  claim every solution in old found { found.has(solution) }
  claim every solution: Solution {
    if result and board.allows(solution) { found.has(solution) }
  }

  claim adds_solutions(old found, found, board)
  claim result or found.size > 1 or trials_left <= 0
  claim trials_left <= old trials_left
  decreases max(trials_left, 0)

  if board.is_full() {
    if solution_on(board) is some(solution) { found.push(solution) }
    return found.size < 2
  }

  options = board.options(tightest_need(board, edit weights))
  for i, mark in options {
    invariant every solution: Solution {
      if board.allows(solution) and not found.has(solution) {
        every tried in options[..i] { not solution.has(tried) }
      }
    }

    invariant adds_solutions(old found, found, board)
    invariant every k in (old found).size..found.size {
      every untried in i..options.size { not found[k].has(options[untried]) }
    }

    if trials_left <= 0 { return false }
    trials_left -= 1
    var trial = copy board
    trial.place(mark)
    prove every solution: Solution {
      if solution.completes(trial.digits) {
        solution.completes(board.digits) and solution.has(mark)
      }
    }

    if not search(trial, edit found, edit trials_left, edit weights) { return false }
  }

  true
}

// Each one that's been added has the board's digits, and none of those is there twice.
spec fn adds_solutions(before: [Solution], found: [Solution], board: Board) -> Bool {
  before.size <= found.size
    and (every i in 0..before.size { found[i] == before[i] })
    and every i in before.size..found.size {
      found[i].completes(board.digits) and every k in before.size..i { found[k] != found[i] }
    }
}

fn solution_on(board: Board) -> Solution? {
  claim every solution: Solution {
    if board.is_full() and board.allows(solution) { result == solution }
  }

  claim if result is some(solution) { solution.completes(board.digits) }

  var digits: FullGrid = [1; 81]
  for square in 0..81 { digits[square] = try board.digits[square] }
  if is_solved(digits) { Solution { digits } } else { none }
}

// Of the needs that no written digit meets yet, one with the fewest options for its weight. The
// weights steer the search to where it keeps getting stuck, so that it doesn't run into the same
// dead end again after each of many guesses that have nothing to do with it.
fn tightest_need(board: Board, edit weights: Weights) -> Need {
  var tightest = all_needs[0], fewest = 10, weight: u32 = 0
  for i, need in all_needs {
    count = board.option_count(need)
    is_tighter = count <= 1 or count * Int(weight) < fewest * Int(weights[i])
    if not is_tighter or board.has_met(need) { continue }
    if count <= 1 {
      weights[i] = weights[i].saturating_add(1)
      return need
    }

    (tightest, fewest, weight) = (need, count, weights[i])
  }

  tightest
}
