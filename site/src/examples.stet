// Puzzles to try. They were generated at random for this page.
import ./rules/puzzle { Puzzle, parse_puzzle }

pub table Example | title: Str {
  half_done       | "Half done, and stuck"
  gentle          | "Gentle: singles only"
  tricky          | "Tricky: pairs"
  fiendish        | "Fiendish: X-wings and a Y-wing"
  diabolical      | "Diabolical: a swordfish"
  extreme         | "Extreme: chains"
  too_hard        | "Too hard for this page"
}

const half_done = """
  4..3+6+7..1 3.+7..2.6. +6.+1.5.7+3+2
  5+6.2+8..9+7 2+789.35.6 +91.+5+76..8
  +7+39.2.... +84.7....3 1...+38.+79
  """

table text_of(example: Example) -> Str {
  :half_done  => half_done
  :gentle     => "..25.46...46....1..8..1324.4.7.9....8..4.6..1....3.9.4.2374..9..7....15...83.94.."
  :tricky     => "5........482..6.1...9..82.4...9...7.7..485..3.9...3...2.41..8...5.6..437........1"
  :fiendish   => "....9.3.4..2...18....13...9.542..9.3.........1.7..326.5...86....63...7..2.8.7...."
  :diabolical => ".18...9.......62.4.....3...19..5.8.....2.1.....5.4..27...5.....8.41.......1...59."
  :extreme    => "..3..719..6.8..4....9.5..2..46.1......5...3......4.65..5..8.2....8..5.3..249..5.."
  :too_hard   => "4.1.3..52....4.6..6.32.7....3.4..7.5.4.....2.8.6..2.1....9.35.6..9.6....36..2.1.7"
}

pub fn Example.puzzle(self) -> Puzzle {
  parse_puzzle(text_of(self)) catch _ { panic("an example has 81 squares") }
}
