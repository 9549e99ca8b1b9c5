// The one argument behind every technique. Take a few needs, and list the ways in which they can
// all be met at once. One of those ways is right, so a mark that clashes with each of them is
// wrong.
//
// A technique only chooses which needs to look at. It can't make a deduction false. A chain is the
// special case in which each need has two options, and every way has one of the chain's two ends.
import ./board { Board, Need, marks_are_exact, needs_met_by, options_are_exact }
import ./grid { EitherOr, House, Mark, Solution, all_marks, clash, is_listed }

// What a technique notices: meeting these needs uses up the targets, whose other marks can then go.
pub data Pattern { needs: List<Need>, targets: List<Need> }

// The targets' other marks. The argument sometimes rules out more than these, but the technique's
// explanation wouldn't cover that.
fn Pattern.suspects(self) -> List<Mark> {
  claim every mark: Mark { result.has(mark) == @aims_at(mark) }

  prove every mark: Mark { all_marks.has(mark) } by { is_listed(mark) }
  all_marks.filter(
    mark => @targets.any(it => it.is_met_by(mark)) and not @needs.any(it => it.is_met_by(mark))
  )
}

pub spec fn Pattern.aims_at(self, mark: Mark) -> Bool {
  (any target in @targets { target.is_met_by(mark) })
    and every need in @needs { not need.is_met_by(mark) }
}

pub spec fn Pattern.places(self, board: Board) -> Mark? {
  [need] = @needs else return none
  [mark] = board.options(need) else return none
  mark
}

// The mark is one that it aims at, and is wrong however its needs are met.
pub spec fn Pattern.crosses_out(self, board: Board, mark: Mark) -> Bool {
  opaque

  board.is_penciled(mark) and @aims_at(mark) and every way: List<Mark> {
    if @can_be_met_by(way, board) {
      any chosen in way { clash(chosen, mark) }
    }
  }
}

pub spec fn Pattern.can_be_met_by(self, way: [Mark], board: Board) -> Bool {
  way.size == @needs.size
    and has_no_clash(way)
    and every i in 0..way.size { @needs[i].is_met_by(way[i]) and board.has(way[i]) }
}

spec fn has_no_clash(way: [Mark]) -> Bool {
  every later in 0..way.size {
    every earlier in 0..later { not clash(way[earlier], way[later]) }
  }
}

// A need, and the options that were left for it.
pub data Reason { need: Need, options: List<Mark> }

pub spec fn Reason.leaves_out(self, mark: Mark) -> Bool {
  @need.is_met_by(mark) and not @options.has(mark)
}

pub spec fn Reason.is_between(self, either_or: EitherOr) -> Bool {
  EitherOr { first, second } = either_or
  @need.is_met_by(first)
    and @need.is_met_by(second)
    and every mark: Mark { @options.has(mark) == (mark == first or mark == second) }
}

pub type Deduction {
  pub readonly reasons: List<Reason>,
  pub readonly targets: List<Need>,
  // The reasons' other options, which have to be crossed out already for the argument to work.
  pub readonly relies_on: List<Mark>,
  // This includes marks that were already crossed out, since a trimmed replay may still have them.
  pub readonly rules_out: List<Mark>,
  pub readonly placed: Mark?,
  // For a chain, each reason's two options in the order that they're walked. Otherwise it's empty.
  pub readonly chain: List<EitherOr> = [],
}
  // A deduction is never a guess. What it relies on forces what it concludes, in any sudoku at all.
  claim every solution: Solution {
    if has_none_of(solution, @relies_on) {
      has_none_of(solution, @rules_out) and if @placed is some(mark) { solution.has(mark) }
    }
  }
  // It relies on no more, and no less, than its reasons say.
  claim every mark: Mark {
    @relies_on.has(mark) == any reason in @reasons { reason.leaves_out(mark) }
  }
  // Only a single places a digit, and it rules out nothing but that digit's rivals.
  claim if @placed is some(mark) {
    @reasons is [reason]
      and is_last_option(mark, reason.need, @relies_on)
      and every other in @rules_out { clash(mark, other) }
  }
  // A chain has a reason for each either-or, and rules out just what clashes with both of its ends.
  claim if not @chain.is_empty() {
    @placed is none
      and @reasons.size == @chain.size
      and (every i in 0..@chain.size { @reasons[i].is_between(@chain[i]) })
      and every mark: Mark {
        @rules_out.has(mark)
          == (clash(@chain[0].first, mark) and clash(@chain[@chain.size - 1].second, mark))
      }
  }

spec fn is_last_option(mark: Mark, need: Need, gone: [Mark]) -> Bool {
  need.is_met_by(mark)
    and every slot in 0..9 { need.mark(slot) == mark or gone.has(need.mark(slot)) }
}

spec fn has_none_of(solution: Solution, marks: [Mark]) -> Bool {
  every mark in marks { not solution.has(mark) }
}

spec fn has_all_of(solution: Solution, marks: [Mark]) -> Bool {
  every mark in marks { solution.has(mark) }
}

spec fn meets(solution: Solution, reasons: [Reason]) -> Bool {
  every reason in reasons {
    any mark in reason.options { solution.has(mark) }
  }
}

pub fn Deduction.new(board: Board, pattern: Pattern) -> Deduction {
  claim result.follows_from(board)
  claim result.placed == pattern.places(board) and result.chain.is_empty()
  claim if result.placed is some(placed) {
    every mark: Mark {
      result.rules_out.has(mark) == (pattern.aims_at(mark) and clash(placed, mark))
    }
  }

  claim every mark: Mark {
    (result.rules_out.has(mark) and board.is_penciled(mark)) == pattern.crosses_out(board, mark)
  }

  Pattern { needs, targets } = pattern
  reasons = needs.map(need => Reason { need, options: board.options(need) })
  relies_on = left_out_by(board, reasons)
  prove every i in 0..needs.size {
    every mark: Mark {
      reasons[i].options.has(mark) == (needs[i].is_met_by(mark) and board.has(mark))
    }
  } by {
    options_are_exact(board, needs[i])
  }

  prove every way: List<Mark> { is_way(way, reasons) == pattern.can_be_met_by(way, board) }

  rules_out = ruled_out_by(reasons, pattern.suspects())
  Deduction { placed: only_option(reasons), reasons, targets, relies_on, rules_out }
}

// The single that places this mark, on any board where it's the need's last option.
pub fn Deduction.single(need: Need, mark: Mark) -> Deduction {
  proved require need.is_met_by(mark)
  claim every other: Mark { result.rules_out.has(other) == clash(mark, other) }
  claim every board: Board {
    if board.leaves_only(mark, need) { result.follows_from(board) }
  }

  prove every other: Mark { all_marks.has(other) } by { is_listed(other) }
  proof marks_are_exact(need)
  Deduction {
    reasons: [Reason { need, options: [mark] }],
    targets: needs_met_by(mark),
    relies_on: need.marks().filter(other => other != mark),
    rules_out: all_marks.filter(other => clash(mark, other)),
    placed: mark,
  }
}

// If the chain's first mark is wrong, each second mark is right in turn, up to the far end.
pub fn Deduction.along(board: Board, chain: [EitherOr]) -> Deduction {
  proved require not chain.is_empty() and every it in chain { board.offers(it) }
  proved require every i in 1..chain.size { clash(chain[i - 1].second, chain[i].first) }
  claim result.chain == chain and result.follows_from(board)

  reasons = chain.map(it => reason_for(board, it))
  relies_on = left_out_by(board, reasons)
  prove every i in 0..chain.size { reasons[i].is_between(chain[i]) }
  prove every solution: Solution {
    if meets(solution, reasons) {
      solution.has(chain[0].first) or solution.has(chain[chain.size - 1].second)
    }
  } by {
    has_an_end(solution, reasons, chain, chain.size - 1)
  }

  rules_out = rivals_of_ends(chain)
  Deduction { reasons, targets: [], relies_on, rules_out, placed: none, chain }
}

fn reason_for(board: Board, either_or: EitherOr) -> Reason {
  proved require board.offers(either_or)
  claim result.is_between(either_or) and result.options == board.options(result.need)

  need = board.need_behind(either_or)
  proof options_are_exact(board, need)
  Reason { need, options: board.options(need) }
}

// A solution meets every need, so if it has none of these lost options, it has one that's left.
fn left_out_by(board: Board, reasons: [Reason]) -> List<Mark> {
  proved require every reason in reasons { reason.options == board.options(reason.need) }
  claim every mark in result { not board.has(mark) }
  claim every mark: Mark {
    result.has(mark) == any reason in reasons { reason.leaves_out(mark) }
  }

  claim every solution: Solution {
    if has_none_of(solution, result) { meets(solution, reasons) }
  }

  prove every reason in reasons {
    every mark: Mark {
      reason.leaves_out(mark) == lost_options(board, reason.need).has(mark)
    }
  } by {
    options_are_exact(board, reason.need)
  }

  reasons.flat_map(reason => lost_options(board, reason.need))
}

fn rivals_of_ends(chain: [EitherOr]) -> List<Mark> {
  proved require not chain.is_empty()
  claim every mark: Mark {
    result.has(mark) == (clash(chain[0].first, mark) and clash(chain[chain.size - 1].second, mark))
  }

  prove every mark: Mark { all_marks.has(mark) } by { is_listed(mark) }
  (near, far) = ends_of(chain)
  all_marks.filter(mark => clash(near, mark) and clash(far, mark))
}

proof fn has_an_end(solution: Solution, reasons: [Reason], chain: [EitherOr], last: Int) {
  require 0 <= last < chain.size and reasons.size == chain.size and meets(solution, reasons)
  require every i in 0..chain.size { reasons[i].is_between(chain[i]) }
  require every i in 1..chain.size { clash(chain[i - 1].second, chain[i].first) }
  claim solution.has(chain[0].first) or solution.has(chain[last].second)

  // If the second mark before it is right, this first mark is wrong, which leaves its second.
  prove any mark in reasons[last].options { solution.has(mark) }

  if last > 0 { has_an_end(solution, reasons, chain, last - 1) }
}

pub fn ends_of(chain: [EitherOr]) -> (Mark, Mark) {
  require not chain.is_empty()

  (chain[0].first, chain[chain.size - 1].second)
}

fn lost_options(board: Board, need: Need) -> List<Mark> {
  claim every mark: Mark {
    result.has(mark) == (need.is_met_by(mark) and not board.has(mark))
  }

  claim every slot in 0..9 {
    result.has(need.mark(slot)) or board.options(need).has(need.mark(slot))
  }

  claim every solution: Solution {
    if has_none_of(solution, result) {
      any mark in board.options(need) { solution.has(mark) }
    }
  }

  proof marks_are_exact(need)
  need.marks().filter(mark => not board.has(mark))
}

spec fn is_way(way: [Mark], reasons: [Reason]) -> Bool {
  way.size == reasons.size
    and has_no_clash(way)
    and every i in 0..way.size { reasons[i].options.has(way[i]) }
}

// Every way to choose an option for each reason, with no two of them clashing.
pub fn ways_to_meet(reasons: [Reason]) -> List<List<Mark>> {
  claim every solution: Solution {
    if meets(solution, reasons) {
      any way in result { has_all_of(solution, way) }
    }
  }

  claim every way in result { is_way(way, reasons) }
  claim every way: List<Mark> {
    if is_way(way, reasons) { result.has(way) }
  }

  claim if reasons.is_empty() { result is [[]] }
  claim if only_option(reasons) is some(mark) { result is [[only]] and only == mark }

  last = reasons.last() else return [[]]
  shorter = ways_to_meet(reasons[..reasons.size - 1])
  ways = shorter.flat_map(way => ways_to_extend(way, last.options))
  prove every way: List<Mark> {
    if is_way(way, reasons) { ways.has(way) }
  } by {
    start: List<Mark> = way[..way.size - 1]
    prove shorter.has(start)
    prove way == start + [way[way.size - 1]]
  }

  ways
}

fn ways_to_extend(way: List<Mark>, options: [Mark]) -> List<List<Mark>> {
  claim every solution: Solution {
    if has_all_of(solution, way) and any mark in options { solution.has(mark) } {
      any longer in result { has_all_of(solution, longer) }
    }
  }

  claim every option in options {
    if not clashes_with(way, option) { result.has(way + [option]) }
  }

  claim every longer in result {
    longer.size == way.size + 1
      and (every i in 0..way.size { longer[i] == way[i] and not clash(way[i], longer[way.size]) })
      and options.has(longer[way.size])
  }

  options.filter(option => not clashes_with(way, option)).map(option => way + [option])
}

fn clashes_with(way: [Mark], mark: Mark) -> Bool { way.any(chosen => clash(chosen, mark)) }

fn ruled_out_by(reasons: [Reason], suspects: [Mark]) -> List<Mark> {
  claim every solution: Solution {
    if meets(solution, reasons) { has_none_of(solution, result) }
  }

  claim if only_option(reasons) is some(placed) {
    every mark: Mark {
      result.has(mark) == (suspects.has(mark) and clash(placed, mark))
    }
  }

  claim every mark: Mark {
    result.has(mark)
      == (suspects.has(mark) and every way: List<Mark> {
        if is_way(way, reasons) {
          any chosen in way { clash(chosen, mark) }
        }
      })
  }

  ways = ways_to_meet(reasons)
  suspects.filter(mark => ways.all(way => clashes_with(way, mark)))
}

fn only_option(reasons: [Reason]) -> Mark? {
  claim every solution: Solution {
    if meets(solution, reasons) and result is some(mark) { solution.has(mark) }
  }

  [reason] = reasons else return none
  [mark] = reason.options else return none
  mark
}

pub fn Deduction.options(self) -> List<Mark> { @reasons.flat_map(reason => reason.options) }
pub fn Deduction.houses(self) -> List<House> { houses_in(@reasons.map(reason => reason.need)) }
pub fn Deduction.target_houses(self) -> List<House> { houses_in(@targets) }

fn houses_in(needs: [Need]) -> List<House> {
  var houses = List<House>()
  for need in needs {
    if need is :home_in(house, _) { houses.push_unique(house) }
  }

  houses
}

// Whether all of its evidence is there to be seen on this board.
pub fn Deduction.follows_from(self, board: Board) -> Bool {
  @relies_on.all(mark => not board.has(mark))
}

// The pencil marks that it takes off this board.
pub fn Deduction.crossed_out(self, board: Board) -> List<Mark> {
  @rules_out.filter(mark => board.is_penciled(mark))
}

pub fn Deduction.is_news(self, board: Board) -> Bool {
  if @placed is some(mark) {
    board.is_open(mark.square)
  } else {
    not @crossed_out(board).is_empty()
  }
}

pub fn Deduction.applied_to(self, board: Board) -> Board {
  claim every square in 0..81 {
    result.digits[square]
      == if @placed?.square == square { @placed?.digit } else { board.digits[square] }
  }

  claim every mark: Mark {
    result.has(mark) == (board.has(mark) and not @rules_out.has(mark))
  }

  claim every solution: Solution {
    if @follows_from(board) and board.allows(solution) { result.allows(solution) }
  }

  var after = copy board
  for mark in @rules_out { after.cross_out(mark) }
  if @placed is some(mark) { after.write(mark) }
  after
}
