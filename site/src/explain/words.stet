// Puts a step into words.
import ../rules/board { Board, Need }
import ../rules/deduction { Deduction, Reason, ends_of }
import ../rules/grid { EitherOr, House, Mark }
import ../rules/techniques { Step }
import ./names { house_name, house_names, listed, square_name, square_names }

// What the step does to the board before it, in a few words.
pub fn outcome(step: Step, board: Board) -> Text {
  if step.deduction.placed is some(mark) { return "{squares_in([mark])} is {mark.digit}" }

  by_digit =
    step.deduction.crossed_out(board).sorted_by(mark => mark.digit).group_by(mark => mark.digit)
  by_squares = by_digit.values().group_by(marks => squares_in(marks))
  parts = by_squares.map((squares, groups) => "{digits_in(groups.flatten())} in {squares}")
  "Cross out {parts.join("; ")}"
}

// Why it's so.
pub fn argument(step: Step, board: Board) -> Text {
  deduction = step.deduction
  marks = deduction.options()
  (squares, digits) = (squares_in(marks), digits_in(marks))
  here = house_names(deduction.houses())
  there = house_names(deduction.target_houses())

  match step.technique {
    :naked_single =>
      "Every other digit has been ruled out of {squares}, so {digits} is its only candidate."
    :hidden_single =>
      "The {digits} has to go somewhere in {here}, and {squares} is the only place left for it."
    :pointing | :claiming =>
      "In {here}, the only places for {digits} are {squares}. They lie in {there}, so "
        + "whichever it is, the rest of {there} can't have one."
    :naked_pair | :naked_triple =>
      "Between them, {squares} have only the candidates {digits}. In some order they'll "
        + "use those up, so no other square in {there} can have them."
    :hidden_pair | :hidden_triple =>
      "In {here}, the only places for {digits} are {squares}. In some order they'll "
        + "fill those squares, which leaves no room there for any other digit."
    :x_wing | :swordfish =>
      "In {here}, every place for {digits} lies in {there}. Each of those will get its "
        + "{digits} from one of these squares, so it can't have one anywhere else."
    :y_wing => y_wing_argument(deduction.reasons)
    :x_chain | :xy_chain | :mixed_chain => chain_argument(deduction, board)
  }
}

fn y_wing_argument(reasons: [Reason]) -> Text {
  [pivot, first, second] = reasons else panic("a Y-wing has three squares")
  wings = squares_in(first.options + second.options)
  "{squares_in(pivot.options)} is {digits_in(pivot.options, last_word: "or")}. "
    + "{forcing(pivot, first)} {forcing(pivot, second)} "
    + "Either way, that digit is ruled out of any square that sees both {wings}."
}

fn forcing(pivot: Reason, wing: Reason) -> Text {
  shared = wing.options.filter(mark => pivot.options.any(it => it.digit == mark.digit))
  forced = wing.options.filter(mark => not shared.has(mark))
  "If it's {digits_in(shared)}, then {squares_in(forced)} is {digits_in(forced)}."
}

pub fn case_prompt(step: Step) -> Text {
  if step.deduction.chain.first() is some(start) {
    "Try both ways: {holding(start.first)}, or it isn't. The same marks go every time."
  } else {
    "Try each way that it could turn out. The same marks go every time."
  }
}

// A line for each either-or of a chain, in order. Other steps have none.
pub fn chain_walk(deduction: Deduction) -> List<Text> {
  var lines = List<Text>()
  for i, either_or in deduction.chain {
    EitherOr { first, second } = either_or
    (square, digit) = (square_name(first.square), first.digit)
    follows = if i == 0 {
      "If {square} isn't {digit}, then"
    } else if deduction.chain[i - 1].second.digit == digit {
      "{square} sees the {digit} in {square_name(deduction.chain[i - 1].second.square)}, so"
    } else {
      "{square} can't also be {digit}, so"
    }

    lines.push("{choice(either_or, deduction.reasons[i].need)}. {follows} {holding(second)}.")
  }

  lines
}

fn choice(either_or: EitherOr, need: Need) -> Text {
  EitherOr { first, second } = either_or
  match need {
    :digit_for(_) => "{holding(first)} or {second.digit}"
    :home_in(house, digit) => "The {digit} in {house_name(house)} is in "
      + "{square_name(first.square)} or {square_name(second.square)}"
  }
}

// What the walk has shown, and why that crosses the marks out.
fn chain_argument(deduction: Deduction, board: Board) -> Text {
  (near, far) = ends_of(deduction.chain)
  gone = deduction.crossed_out(board)
  why = if near.digit == far.digit {
    "{squares_in(gone)} {if gone.size == 1 { "sees" } else { "see" }} both, and can't be "
      + "{near.digit} either way."
  } else if near.square == far.square {
    "Either way, it can't be {digits_in(gone, last_word: "or")}."
  } else {
    gone
      .map(it => if it.square == near.square { taken(it, near, far) } else { taken(it, far, near) })
      .join(" ")
  }

  "So at least one end is true: {holding(near)}, or {holding(far)}. {why}"
}

// The mark has the square of one end, and the digit of the other.
fn taken(mark: Mark, own: Mark, seen: Mark) -> Text {
  "{square_name(mark.square)} can't be {mark.digit}, since either it's {own.digit} or it sees the "
    + "{seen.digit} in {square_name(seen.square)}."
}

fn holding(mark: Mark) -> Text { "{square_name(mark.square)} is {mark.digit}" }

fn squares_in(marks: [Mark]) -> Text {
  var squares = marks.map(mark => mark.square).sorted()
  squares.dedup()
  square_names(squares)
}

fn digits_in(marks: [Mark], last_word: Str = "and") -> Text {
  var digits = marks.map(mark => "{mark.digit}").sorted()
  digits.dedup()
  listed(digits, last_word: last_word)
}
