// An excerpt that keeps the whole replay's order has taken only some of its steps. So before each
// of its own, it still has every pencil mark that the whole replay had there.
part of trim

proof fn excerpt_has_its_chain(whole: Replay, part: Replay, origins: [Int], at: Int) {
  require is_by_the_book(whole) and part.start() == whole.start()
  require are_ordered_within(origins, 0, whole.steps.size)
    and is_excerpt(part.steps, whole.steps, origins)
  require 0 <= at < part.steps.size
  claim has_its_chain(part.steps[at].deduction, part.boards[at])

  step = part.steps[at]
  if step.deduction.chain.is_empty() { return }
  keeps_its_marks(whole, part, origins, at)
  chain_carries_over(step.deduction, whole.boards[origins[at]], part.boards[at])
}

spec fn has_marks_of(wide: Board, narrow: Board) -> Bool {
  every mark: Mark {
    if narrow.is_penciled(mark) { wide.is_penciled(mark) }
  }
}

proof fn keeps_its_marks(whole: Replay, part: Replay, origins: [Int], at: Int) {
  require is_by_the_book(whole) and part.start() == whole.start()
  require are_ordered_within(origins, 0, whole.steps.size)
    and is_excerpt(part.steps, whole.steps, origins)
  require 0 <= at < part.steps.size
  claim has_marks_of(part.boards[at], whole.boards[origins[at]])

  // They start from the same board.
  if at == 0 {
    only_loses_marks(whole, 0, origins[0])
    return
  }

  before = origins[at - 1]
  keeps_its_marks(whole, part, origins, at - 1)
  takes_no_more(part.steps[at - 1], part.boards[at - 1], whole.steps[before], whole.boards[before])
  only_loses_marks(whole, before + 1, origins[at])
}

proof fn takes_no_more(step: Step, wide: Board, original: Step, narrow: Board) {
  require stands_for(step, original)
    and original.is_easiest_on(narrow)
    and has_marks_of(wide, narrow)
  claim has_marks_of(step.deduction.applied_to(wide), original.deduction.applied_to(narrow))
}

proof fn only_loses_marks(replay: Replay, from: Int, to: Int) {
  require 0 <= from <= to <= replay.steps.size
  claim has_marks_of(replay.boards[from], replay.boards[to])

  if from < to { only_loses_marks(replay, from, to - 1) }
}

proof fn chain_carries_over(deduction: Deduction, narrow: Board, wide: Board) {
  require is_chain(narrow, deduction.chain) and has_marks_of(wide, narrow)
  require deduction.follows_from(wide)
  claim has_its_chain(deduction, wide)

  chain = deduction.chain
  prove every k in 0..chain.size {
    wide.leaves_two(chain[k], deduction.reasons[k].need) and is_either_or(wide, chain[k])
  } by {
    either_or_carries_over(deduction.reasons[k], chain[k], narrow, wide)
  }
}

proof fn either_or_carries_over(reason: Reason, either_or: EitherOr, narrow: Board, wide: Board) {
  require reason.is_between(either_or) and is_either_or(narrow, either_or)
  require has_marks_of(wide, narrow)
  require every mark: Mark {
    if reason.leaves_out(mark) { not wide.has(mark) }
  }

  claim wide.leaves_two(either_or, reason.need) and is_either_or(wide, either_or)

  EitherOr { first, second } = either_or
  match reason.need {
    :digit_for(square) => {
      prove every digit: Digit {
        digit == first.digit or digit == second.digit or not wide.has(Mark { square, digit })
      } by {
        prove digit == first.digit
          or digit == second.digit
          or reason.leaves_out(Mark { square, digit })
      }
    }
    :home_in(house, _) => prove are_only_places(wide, first, second, house)
  }
}
