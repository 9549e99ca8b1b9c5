// Where each technique's pattern appears on a board, whether or not it has anything to cross out.
import ./board {
  Board, Need, homes_around, house_needs, lone_option, count_falls, options_are_counted,
  options_are_penciled, several_options, need_is_listed, options_are_exact, needs_met_by, needs_of,
  square_needs,
}
import ./deduction { Pattern }
import ./definitions {
  Loft, hole_count, holes_of, is_crowded_out, is_lost_to_fish, is_lost_to_hidden_set,
  is_lost_to_naked_set, has_just, is_between_wings, is_lost_to_pivot, is_lost_to_y_wing,
  leave_no_room, is_locked, is_locked_out, is_lost_to_claiming, is_lost_to_pointing, is_place,
  is_hidden_single, is_naked_single, is_only_place,
}
import ./grid {
  houses_are_listed, is_rising, lines, clash, Digit, House, Mark, Ninth, Square, all_digits,
  all_houses, all_squares, boxes, columns, ninths, rows, sees,
}

part proofs/patterns

pub spec fn has_lone_candidate(board: Board) -> Bool {
  any square in 0..81 { is_forced(board, :digit_for(square)) }
}

spec fn is_forced(board: Board, need: Need) -> Bool {
  board.options(need) is [mark] and board.is_open(mark.square)
}

pub fn naked_singles(board: Board) -> List<Pattern> {
  claim if has_lone_candidate(board) {
    any pattern in result { pattern.needs is [need] and is_forced(board, need) }
  }

  claim if board.is_tidy() {
    every mark: Mark { place(result, board, mark) == is_naked_single(board, mark) }
  }

  claim are_singles(result, board)

  prove every need: Need { square_needs.has(need) == (need is :digit_for(_)) } by {
    need_is_listed(need)
  }

  prove every mark: Mark {
    is_naked_single(board, mark) == board.pencils_only(mark, :digit_for(mark.square))
  }

  singles(board, square_needs)
}

pub fn hidden_singles(board: Board) -> List<Pattern> {
  claim if board.is_tidy() {
    every mark: Mark { place(result, board, mark) == is_hidden_single(board, mark) }
  }

  claim are_singles(result, board)

  prove every need: Need { house_needs.has(need) == (need is :home_in(_, _)) } by {
    need_is_listed(need)
  }

  prove every mark: Mark {
    every house: House {
      need = Need.home_in(house, mark.digit)
      house_needs.has(need) and is_only_place(board, mark, house) == board.pencils_only(mark, need)
    }
  }

  singles(board, house_needs)
}

pub spec fn place(patterns: [Pattern], board: Board, mark: Mark) -> Bool {
  any pattern in patterns { pattern.places(board) == mark }
}

// Each one places a digit, and aims at all of that digit's rivals.
pub spec fn are_singles(patterns: [Pattern], board: Board) -> Bool {
  every pattern in patterns { clears_rivals(pattern, board) }
}

pub spec fn clears_rivals(pattern: Pattern, board: Board) -> Bool {
  pattern.places(board) is some(placed) and board.is_open(placed.square) and every mark: Mark {
    if clash(placed, mark) and board.has(mark) { pattern.aims_at(mark) }
  }
}

fn singles(board: Board, needs: [Need]) -> List<Pattern> {
  claim if board.is_tidy() {
    every mark: Mark {
      place(result, board, mark) == any need in needs { board.pencils_only(mark, need) }
    }
  }

  claim are_singles(result, board)

  needs.filter_map(need => single(board, need))
}

fn single(board: Board, need: Need) -> Pattern? {
  claim if board.is_tidy() {
    every mark: Mark {
      (result?.places(board) == mark) == board.pencils_only(mark, need)
    }
  }

  claim if result is some(pattern) { clears_rivals(pattern, board) }

  proof options_are_exact(board, need)
  prove every it: Mark {
    if board.is_tidy() {
      board.pencils_only(it, need) == (board.options(need) == [it] and board.is_open(it.square))
    }
  } by {
    lone_option(board, need, it)
  }

  [mark] = board.options(need) else return none
  if not board.is_open(mark.square) { return none }
  Pattern { needs: [need], targets: needs_met_by(mark) }
}

pub spec fn cross_out(patterns: [Pattern], board: Board, mark: Mark) -> Bool {
  any pattern in patterns { pattern.crosses_out(board, mark) }
}

pub spec fn place_nothing(patterns: [Pattern], board: Board) -> Bool {
  every pattern in patterns { pattern.places(board) is none }
}

pub fn pointing(board: Board) -> List<Pattern> {
  claim place_nothing(result, board)
  claim if board.is_tidy() {
    every mark: Mark {
      cross_out(result, board, mark) == is_lost_to_pointing(board, mark)
    }
  }

  proof houses_are_listed()
  locked(board, boxes, lines)
}

pub fn claiming(board: Board) -> List<Pattern> {
  claim place_nothing(result, board)
  claim if board.is_tidy() {
    every mark: Mark {
      cross_out(result, board, mark) == is_lost_to_claiming(board, mark)
    }
  }

  proof houses_are_listed()
  locked(board, lines, boxes)
}

fn locked(board: Board, houses: [House], crossing: [House]) -> List<Pattern> {
  proved require are_alike(crossing)
  claim place_nothing(result, board)
  claim if board.is_tidy() {
    every mark: Mark {
      cross_out(result, board, mark) == any house in houses {
        any other in crossing { is_locked_out(board, mark, house, other) }
      }
    }
  }

  houses.flat_map(house => locked_in(board, house, crossing))
}

fn locked_in(board: Board, house: House, crossing: [House]) -> List<Pattern> {
  proved require are_alike(crossing)
  claim place_nothing(result, board)
  claim if board.is_tidy() {
    every mark: Mark {
      cross_out(result, board, mark)
        == any other in crossing { is_locked_out(board, mark, house, other) }
    }
  }

  var found = List<Pattern>()
  for digit in 1..10 {
    invariant if board.is_tidy() {
      every mark: Mark {
        cross_out(found, board, mark)
          == (mark.digit < digit
            and any other in crossing { is_locked_out(board, mark, house, other) })
      }
    }

    if locked_digit(board, digit, house, crossing) is some(pattern) { found.push(pattern) }
  }

  found
}

// They're all boxes or all lines, so no two of them share more than one square.
spec fn are_alike(houses: [House]) -> Bool {
  (every house in houses { house is :box(_) }) or every house in houses { house is not :box(_) }
}

// All of a digit's places in one house are where it crosses another.
fn locked_digit(board: Board, digit: Digit, house: House, crossing: [House]) -> Pattern? {
  proved require are_alike(crossing)
  claim result?.places(board) is none
  claim if board.is_tidy() {
    every mark: Mark {
      (result is some(pattern) and pattern.crosses_out(board, mark))
        == (mark.digit == digit
          and any other in crossing { is_locked_out(board, mark, house, other) })
    }
  }

  places = board.options(:home_in(house, digit))
  prove every other: House {
    if board.is_tidy() {
      is_locked(board, digit, house, other)
        == (places.size >= 2 and every mark in places { other.has(mark.square) })
    }
  } by {
    locked_by_options(board, digit, house, other)
  }

  if places.size < 2 { return none }
  other = try crossing.first_where(it => places.all(mark => it.has(mark.square)))

  pattern = Pattern { needs: [:home_in(house, digit)], targets: [:home_in(other, digit)] }
  prove every mark: Mark {
    if board.is_tidy() {
      pattern.crosses_out(board, mark)
        == (mark.digit == digit and is_locked_out(board, mark, house, other))
    }
  } by {
    locks_out(board, pattern, digit, house, other, mark)
  }

  pattern
}

// A pair or a triple.
pub type SetSize = Int where 2 <= it <= 3

// Some squares of a house have only that many digits between them.
pub fn naked_sets(board: Board, size: SetSize) -> List<Pattern> {
  claim place_nothing(result, board)
  claim if board.is_tidy() {
    every mark: Mark {
      cross_out(result, board, mark) == is_lost_to_naked_set(board, mark, size)
    }
  }

  proof houses_are_listed()
  all_houses.flat_map(house => sets(board, :squares_of(house), size))
}

// Some digits have only that many squares of a house between them.
pub fn hidden_sets(board: Board, size: SetSize) -> List<Pattern> {
  claim place_nothing(result, board)
  claim if board.is_tidy() {
    every mark: Mark {
      cross_out(result, board, mark) == is_lost_to_hidden_set(board, mark, size)
    }
  }

  proof houses_are_listed()
  all_houses.flat_map(house => sets(board, :digits_in(house), size))
}

// In some rows, a digit has only that many columns between them, or the other way round.
pub fn fish(board: Board, size: SetSize) -> List<Pattern> {
  claim place_nothing(result, board)
  claim if board.is_tidy() {
    every mark: Mark {
      cross_out(result, board, mark) == is_lost_to_fish(board, mark, size)
    }
  }

  all_digits.flat_map(
    digit => sets(board, :rows_for(digit), size) + sets(board, :columns_for(digit), size)
  )
}

fn pigeon_need(loft: Loft, pigeon: Ninth) -> Need {
  match loft {
    :squares_of(house) => :digit_for(house.square(pigeon))
    :digits_in(house) => :home_in(house, pigeon + 1)
    :rows_for(digit) => :home_in(:row(pigeon), digit)
    :columns_for(digit) => :home_in(:column(pigeon), digit)
  }
}

fn hole_need(loft: Loft, hole: Ninth) -> Need {
  match loft {
    :squares_of(house) => :home_in(house, hole + 1)
    :digits_in(house) => :digit_for(house.square(hole))
    :rows_for(digit) => :home_in(:column(hole), digit)
    :columns_for(digit) => :home_in(:row(hole), digit)
  }
}

fn sets(board: Board, loft: Loft, size: SetSize) -> List<Pattern> {
  claim place_nothing(result, board)
  claim if board.is_tidy() {
    every mark: Mark {
      cross_out(result, board, mark) == is_crowded_out(board, mark, loft, size)
    }
  }

  narrow = ninths.filter(pigeon => is_narrow(board, loft, pigeon, size))
  prove every pigeon: Ninth {
    ninths[pigeon] == pigeon and narrow.has(pigeon) == is_narrow(board, loft, pigeon, size)
  }

  groups = choices(narrow, size)
  prove every pigeons: List<Ninth> {
    if board.is_tidy() and holes_of(board, loft, pigeons).size == pigeons.size {
      groups.has(pigeons)
        == (pigeons.size == size
          and is_rising(pigeons)
          and every pigeon in pigeons { hole_count(board, loft, pigeon) >= 2 })
    }
  } by {
    prove every pigeon in pigeons {
      if pigeons.size == size {
        is_narrow(board, loft, pigeon, size) == (hole_count(board, loft, pigeon) >= 2)
      }
    } by {
      narrow_enough(board, loft, pigeons, pigeon)
    }
  }

  var found = List<Pattern>()
  for i, pigeons in groups {
    invariant place_nothing(found, board)
    invariant if board.is_tidy() {
      every mark: Mark {
        cross_out(found, board, mark)
          == any k in 0..i { leave_no_room(board, mark, loft, groups[k]) }
      }
    }

    if set_of(board, loft, pigeons) is some(pattern) { found.push(pattern) }
  }

  found
}

fn is_narrow(board: Board, loft: Loft, pigeon: Ninth, size: SetSize) -> Bool {
  2 <= board.option_count(pigeon_need(loft, pigeon)) <= size
}

// If the pigeons have only as many holes between them, they use those up.
fn set_of(board: Board, loft: Loft, pigeons: [Ninth]) -> Pattern? {
  proved require is_rising(pigeons)
  proved require every pigeon in pigeons { board.option_count(pigeon_need(loft, pigeon)) >= 2 }
  claim if result is some(pattern) { pattern.needs.size == pigeons.size }
  claim if board.is_tidy() {
    every mark: Mark {
      (result is some(pattern) and pattern.crosses_out(board, mark))
        == leave_no_room(board, mark, loft, pigeons)
    }
  }

  needs = pigeons.map(pigeon => pigeon_need(loft, pigeon))
  holes = ninths.filter(hole => needs.any(need => board.has(need.mark(hole))))
  prove if board.is_tidy() { holes == holes_of(board, loft, pigeons) } by {
    prove every i in 0..pigeons.size { has_only_pencil_marks(board, loft, pigeons[i]) } by {
      has_a_choice(board, loft, pigeons[i])
    }

    filter_same(
      ninths,
      hole => needs.any(need => board.has(need.mark(hole))),
      hole => pigeons.any(pigeon => board.is_penciled(loft.mark(pigeon, hole))),
    )
  }

  if holes.size != pigeons.size { return none }
  pattern = Pattern { needs, targets: holes.map(hole => hole_need(loft, hole)) }
  prove every mark: Mark {
    if board.is_tidy() {
      pattern.crosses_out(board, mark) == leave_no_room(board, mark, loft, pigeons)
    }
  } by {
    prove every i in 0..pigeons.size { has_only_pencil_marks(board, loft, pigeons[i]) } by {
      has_a_choice(board, loft, pigeons[i])
    }

    crowds_out(board, pattern, loft, pigeons, holes, mark)
  }

  pattern
}

// A pivot with candidates x and y sees one wing with x and z, and another with y and z.
pub fn y_wings(board: Board) -> List<Pattern> {
  claim place_nothing(result, board)
  claim if board.is_tidy() {
    every mark: Mark {
      cross_out(result, board, mark) == is_lost_to_y_wing(board, mark)
    }
  }

  pairs = squares_with_two_options(board)
  var found = List<Pattern>()
  for i, pivot in pairs {
    invariant if board.is_tidy() {
      every mark: Mark {
        cross_out(found, board, mark) == any k in 0..i { is_lost_to_pivot(board, mark, pairs[k]) }
      }
    }

    found.append(y_wings_around(board, pivot, pairs))
  }

  found
}

fn squares_with_two_options(board: Board) -> List<Square> {
  claim are_the_pairs(result, board)

  prove every square in 0..81 { all_squares[square] == square }
  prove every square: Square {
    if board.is_tidy() {
      (board.option_count(:digit_for(square)) == 2) == has_two(board, square)
    }
  }

  all_squares.filter(square => board.option_count(:digit_for(square)) == 2)
}

fn y_wings_around(board: Board, pivot: Square, pairs: [Square]) -> List<Pattern> {
  proved require are_the_pairs(pairs, board) and pairs.has(pivot)
  claim place_nothing(result, board)
  claim if board.is_tidy() {
    every mark: Mark {
      cross_out(result, board, mark) == is_lost_to_pivot(board, mark, pivot)
    }
  }

  seen = pairs.filter(square => sees(pivot, square))
  couples = choices(seen, 2)
  prove every mark: Mark {
    every first: Square {
      every second: Square {
        if board.is_tidy()
            and first < second
            and is_between_wings(board, mark, pivot, first, second) {
          any wings in couples { wings[0] == first and wings[1] == second }
        }
      }
    }
  } by {
    couple: List<Square> = [first, second]
    prove is_choice(couple, seen, 2) and couples.has(couple)
  }

  var found = List<Pattern>()
  for i, wings in couples {
    invariant if board.is_tidy() {
      every mark: Mark {
        cross_out(found, board, mark) == any k in 0..i {
          is_between_wings(board, mark, pivot, couples[k][0], couples[k][1])
        }
      }
    }

    if y_wing(board, pivot, wings[0], wings[1]) is some(pattern) { found.push(pattern) }
  }

  found
}

fn y_wing(board: Board, pivot: Square, first: Square, second: Square) -> Pattern? {
  proved require first != second and sees(pivot, first) and sees(pivot, second)
  proved require if board.is_tidy() {
    has_two(board, pivot) and has_two(board, first) and has_two(board, second)
  }

  claim result?.places(board) is none
  claim if board.is_tidy() {
    every mark: Mark {
      (result is some(pattern) and pattern.crosses_out(board, mark))
        == is_between_wings(board, mark, pivot, first, second)
    }
  }

  // Wings that see each other make a naked triple instead.
  if sees(first, second) { return none }
  x = try shared_digit(board, pivot, first)
  y = try shared_digit(board, pivot, second)
  z = try shared_digit(board, first, second)
  if x == y { return none }
  pattern = Pattern {
    needs: [:digit_for(pivot), :digit_for(first), :digit_for(second)],
    targets: homes_around(Mark { square: first, digit: z }),
  }

  prove every mark: Mark {
    if board.is_tidy() {
      pattern.crosses_out(board, mark) == is_between_wings(board, mark, pivot, first, second)
    }
  } by {
    wings_cross_out(board, pattern, YWing { pivot, first, second, x, y, z }, mark)
  }

  pattern
}

// This is none unless the squares have exactly one candidate in common.
fn shared_digit(board: Board, a: Square, b: Square) -> Digit? {
  claim if result is some(digit) {
    is_in_both(board, digit, a, b)
      and every other: Digit { other == digit or not is_in_both(board, other, a, b) }
  } else {
    every digit: Digit {
      if is_in_both(board, digit, a, b) {
        any other: Digit { other != digit and is_in_both(board, other, a, b) }
      }
    }
  }

  others = board.candidates(b)
  shared = board.candidates(a).filter(it => others.has(it))
  prove if shared.size > 1 {
    shared[0] != shared[1]
      and is_in_both(board, shared[0], a, b)
      and is_in_both(board, shared[1], a, b)
  }

  [digit] = shared else return none
  digit
}

// Every way to choose `size` of the items, each in the items' own order.
fn choices<T: Copy + Ordered>(items: [T], size: Int) -> List<List<T>> {
  proved require size >= 0 and is_rising(items)
  claim every chosen in result { is_choice(chosen, items, size) }
  claim every chosen: List<T> {
    if is_choice(chosen, items, size) { result.has(chosen) }
  }

  if size == 0 { return [[]] }
  last = items.last() else return []
  earlier = items[..items.size - 1]
  without_last = choices(earlier, size)
  starts = choices(earlier, size - 1)
  with_last = starts.map(start => start + [last])
  prove every chosen: List<T> {
    if is_choice(chosen, items, size) { without_last.has(chosen) or with_last.has(chosen) }
  } by {
    if chosen[size - 1] == last {
      start: List<T> = chosen[..size - 1]
      prove is_choice(start, earlier, size - 1)
    }
  }

  without_last + with_last
}

spec fn is_choice<T: Ordered>(chosen: [T], items: [T], size: Int) -> Bool {
  chosen.size == size and is_rising(chosen) and every item in chosen { items.has(item) }
}

expect choices([1, 2, 3, 4], 2) == [[1, 2], [1, 3], [2, 3], [1, 4], [2, 4], [3, 4]]
