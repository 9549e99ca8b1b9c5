// Where each technique's pattern appears on a board, whether or not it has anything to cross out.
import ./board {
  Board, Need, count_falls, homes_around, house_needs, lone_option, need_is_listed, needs_met_by,
  options_are_counted, options_are_exact, options_are_penciled, several_options, square_needs,
}
import ./deduction { Pattern }
import ./definitions {
  Loft, has_just, hole_count, holes_of, is_between_wings, is_crowded_out, is_hidden_single,
  is_locked, is_locked_out, is_lost_to_claiming, is_lost_to_fish, is_lost_to_hidden_set,
  is_lost_to_naked_set, is_lost_to_pivot, is_lost_to_pointing, is_lost_to_y_wing, is_naked_single,
  is_only_place, leave_no_room,
}
import ./grid {
  Digit, House, Mark, Ninth, Square, all_digits, all_houses, all_squares, boxes, clash,
  houses_are_listed, is_rising, lines, ninths, sees,
}

part patterns/singles
part patterns/locked
part patterns/sets
part patterns/wings
part proofs/patterns

pub spec fn cross_out(patterns: [Pattern], board: Board, mark: Mark) -> Bool {
  any pattern in patterns { pattern.crosses_out(board, mark) }
}

pub spec fn place_nothing(patterns: [Pattern], board: Board) -> Bool {
  every pattern in patterns { pattern.places(board) is none }
}

// Every way to choose `size` of the items, each in the items' own order.
fn choices<T: Copy + Ordered>(items: [T], size: Int) -> List<List<T>> {
  proved require size >= 0 and is_rising(items)
  claim every chosen in result { is_choice(chosen, items, size) }
  claim every chosen: List<T> {
    if is_choice(chosen, items, size) { result.has(chosen) }
  }

  if size == 0 { return [[]] }
  last = items.last() else return []
  earlier = items[..items.size - 1]
  without_last = choices(earlier, size)
  starts = choices(earlier, size - 1)
  with_last = starts.map(start => start + [last])
  prove every chosen: List<T> {
    if is_choice(chosen, items, size) { without_last.has(chosen) or with_last.has(chosen) }
  } by {
    if chosen[size - 1] == last {
      start: List<T> = chosen[..size - 1]
      prove is_choice(start, earlier, size - 1)
    }
  }

  without_last + with_last
}

spec fn is_choice<T: Ordered>(chosen: [T], items: [T], size: Int) -> Bool {
  chosen.size == size and is_rising(chosen) and every item in chosen { items.has(item) }
}

expect choices([1, 2, 3, 4], 2) == [[1, 2], [1, 3], [2, 3], [1, 4], [2, 4], [3, 4]]
