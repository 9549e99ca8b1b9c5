// A puzzle partway through: the digits that are written, and the marks that are still possible.
import ./grid {
  Digit, EitherOr, House, Mark, Ninth, PartGrid, Solution, Square, all_digits, all_houses,
  all_squares, clash, has_a_home, houses_of, is_rising, ninths, sees,
}

part proofs/board

// Something that every solution has: a digit for a square, or a home for a digit in a house. Each
// technique is an argument about the few ways that are left to meet some needs.
pub type Need = digit_for(Square) | home_in(House, Digit)

pub const square_needs: List<Need> = all_squares.map(square => Need.digit_for(square))
pub const house_needs: List<Need> = all_houses.flat_map(house => needs_of(house))

pub fn needs_of(house: House) -> List<Need> { all_digits.map(digit => Need.home_in(house, digit)) }

pub fn homes_around(mark: Mark) -> List<Need> {
  houses_of(mark.square).map(house => Need.home_in(house, mark.digit))
}

pub fn needs_met_by(mark: Mark) -> List<Need> { [Need.digit_for(mark.square)] + homes_around(mark) }

// One of the nine marks that would meet this need.
pub fn Need.mark(self, slot: Ninth) -> Mark {
  claim @is_met_by(result)

  match self {
    :digit_for(square) => Mark { square, digit: slot + 1 }
    :home_in(house, digit) => Mark { square: house.square(slot), digit }
  }
}

pub fn Need.marks(self) -> List<Mark> {
  claim result.size == 9 and every slot in 0..9 { result[slot] == @mark(slot) }
  claim every solution: Solution {
    any mark in result { solution.has(mark) }
  }

  marks = List.filled_by(9, slot => @mark(slot))
  prove every solution: Solution {
    any slot in 0..9 { solution.has(marks[slot]) }
  } by {
    match self {
      :digit_for(square) => prove solution.has(marks[solution.digits[square] - 1])
      :home_in(house, digit) => has_a_home(solution, house, digit)
    }
  }

  marks
}

pub fn Need.is_met_by(self, mark: Mark) -> Bool {
  match self {
    :digit_for(square) => mark.square == square
    :home_in(house, digit) => mark.digit == digit and house.has(mark.square)
  }
}

pub type Board { pub readonly digits: PartGrid, possible: [[Bool; 9]; 81] }

// Writes the digits, and pencils in every mark that doesn't clash with one of them.
pub fn Board.new(digits: PartGrid) -> Board {
  claim result.digits == digits
  claim every mark: Mark { result.has(mark) == not is_blocked(mark, digits) }
  claim every solution: Solution {
    if solution.completes(digits) { result.allows(solution) }
  }

  var board = Board { digits: [none; 81], possible: [[true; 9]; 81] }
  for square in 0..81 {
    if digits[square] is some(digit) { board.place(Mark { square, digit }) }
  }

  board
}

// Its square has some other digit, or another square of its row, column or box has this one.
pub spec fn is_blocked(mark: Mark, digits: PartGrid) -> Bool {
  (digits[mark.square] is some(digit) and digit != mark.digit)
    or any other in 0..81 { digits[other] == mark.digit and sees(other, mark.square) }
}

// No mark is left that a written digit blocks.
pub spec fn Board.is_tidy(self) -> Bool {
  every mark: Mark { not (@has(mark) and is_blocked(mark, @digits)) }
}

// Whether the mark is still possible. A written digit counts as possible.
pub fn Board.has(self, mark: Mark) -> Bool { @possible[mark.square][mark.digit - 1] }

pub fn Board.is_open(self, square: Square) -> Bool { @digits[square] is none }

pub fn Board.is_penciled(self, mark: Mark) -> Bool { @is_open(mark.square) and @has(mark) }

pub fn Board.candidates(self, square: Square) -> List<Digit> {
  claim every digit: Digit { result.has(digit) == @is_penciled(Mark { square, digit }) }
  claim is_rising(result)

  prove every digit: Digit { all_digits[digit - 1] == digit }
  prove is_rising(all_digits)
  all_digits.filter(digit => @is_penciled(Mark { square, digit }))
}

pub fn Board.is_full(self) -> Bool {
  every square in 0..81 { not @is_open(square) }
}

// None of the solution's digits has been crossed out, and no other digit has been written.
pub fn Board.allows(self, solution: Solution) -> Bool {
  solution.completes(@digits)
    and every square in 0..81 { @has(Mark { square, digit: solution.digits[square] }) }
}

pub spec fn Board.is_solvable(self) -> Bool {
  any solution: Solution { @allows(solution) }
}

// The ways that are left to meet a need.
pub fn Board.options(self, need: Need) -> List<Mark> {
  claim every solution: Solution {
    if @allows(solution) {
      any mark in result { solution.has(mark) }
    }
  }

  claim every later in 0..result.size {
    every earlier in 0..later { clash(result[earlier], result[later]) }
  }

  need.marks().filter(mark => @has(mark))
}

pub fn Board.option_count(self, need: Need) -> Int { ninths.count(slot => @has(need.mark(slot))) }

// A need that has no other option left, which makes the mark a single. The square's own comes
// first.
pub fn Board.need_forcing(self, mark: Mark) -> Need? {
  claim if result is some(need) { need.is_met_by(mark) and @leaves_only(mark, need) }
  claim every need: Need {
    if need.is_met_by(mark) and @leaves_only(mark, need) { result is not none }
  }

  claim every need: Need {
    if @options(need) == [mark] { result is not none }
  }

  claim (result is some(:digit_for(_))) == @leaves_only(mark, :digit_for(mark.square))

  prove every need: Need {
    if @options(need) == [mark] { @leaves_only(mark, need) and need.is_met_by(mark) }
  } by {
    options_are_exact(self, need)
  }

  needs_met_by(mark).first_where(need => @leaves_only(mark, need))
}

pub fn Board.leaves_only(self, mark: Mark, need: Need) -> Bool {
  claim result == every other: Mark {
    if need.is_met_by(other) and @has(other) { other == mark }
  }

  prove every other: Mark {
    if need.is_met_by(other) { need.mark(need.slot_of(other)) == other }
  }

  every slot in 0..9 { need.mark(slot) == mark or not @has(need.mark(slot)) }
}

// The two marks are all the options that the need has left.
pub spec fn Board.leaves_two(self, either_or: EitherOr, need: Need) -> Bool {
  EitherOr { first, second } = either_or
  first != second and every mark: Mark {
    (need.is_met_by(mark) and @has(mark)) == (mark == first or mark == second)
  }
}

pub spec fn Board.offers(self, either_or: EitherOr) -> Bool {
  any need: Need { @leaves_two(either_or, need) }
}

pub fn Board.either_ors(self) -> List<EitherOr> {
  claim every it: EitherOr { result.has(it) == @offers(it) }

  prove every need: Need { square_needs.has(need) or house_needs.has(need) } by {
    need_is_listed(need)
  }

  @either_ors_among(square_needs) + @either_ors_among(house_needs)
}

fn Board.either_ors_among(self, needs: [Need]) -> List<EitherOr> {
  claim every it: EitherOr {
    result.has(it) == any need in needs { @leaves_two(it, need) }
  }

  needs.flat_map(need => @either_ors_for(need))
}

// If the need has just two options, they're an either-or both ways round.
fn Board.either_ors_for(self, need: Need) -> List<EitherOr> {
  claim every it: EitherOr { result.has(it) == @leaves_two(it, need) }

  proof options_are_exact(self, need)
  options = @options(need)
  prove if options.size > 2 {
    options[0] != options[1] and options[0] != options[2] and options[1] != options[2]
  }

  [a, b] = options else return []
  [EitherOr { first: a, second: b }, EitherOr { first: b, second: a }]
}

// The need that makes it an either-or. A box comes before a row or a column.
pub fn Board.need_behind(self, either_or: EitherOr) -> Need {
  proved require @offers(either_or)
  claim @leaves_two(either_or, result)

  needs_met_by(either_or.first).first_where(need => @either_ors_for(need).has(either_or))
    else panic("the board offers it")
}

pub fn Board.has_met(self, need: Need) -> Bool { ninths.any(slot => @has_written(need.mark(slot))) }

fn Board.has_written(self, mark: Mark) -> Bool { @digits[mark.square] == mark.digit }

pub fn Board.cross_out(edit self, mark: Mark) {
  claim @digits == old @digits
  claim every other: Mark { @has(other) == (other != mark and (old self).has(other)) }

  @possible[mark.square][mark.digit - 1] = false
}

pub fn Board.write(edit self, mark: Mark) { @digits[mark.square] = mark.digit }

// Writes a digit, and crosses out the marks that clash with it.
pub fn Board.place(edit self, mark: Mark) {
  claim every solution: Solution {
    if (old self).allows(solution) and solution.has(mark) { @allows(solution) }
  }

  claim every other: Mark {
    @has(other) == ((old self).has(other) and not clash(mark, other))
  }

  claim every square in 0..81 {
    @digits[square] == if square == mark.square { some(mark.digit) } else { old @digits[square] }
  }

  claim if (old self).is_tidy() { @is_tidy() }

  @write(mark)
  for digit in 1..10 { @cross_out_rival(mark, Mark { ..mark, digit }) }
  for square in 0..81 { @cross_out_rival(mark, Mark { ..mark, square }) }
}

pub fn Board.with_placed(take self, mark: Mark) -> Board {
  @place(mark)
  self
}

fn Board.cross_out_rival(edit self, placed: Mark, other: Mark) {
  claim every solution: Solution {
    if (old self).allows(solution) and solution.has(placed) { @allows(solution) }
  }

  if clash(placed, other) { @cross_out(other) }
}
