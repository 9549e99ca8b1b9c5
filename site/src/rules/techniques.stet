// The techniques, and the rule for choosing among them.
import ./board { Board }
import ./deduction { Deduction, Pattern }
import ./patterns { has_lone_candidate }
import ./grid { Square }

// From the easiest to the hardest.
pub table Technique | title: Str {
  naked_single      | "Naked single"
  hidden_single     | "Hidden single"
  pointing          | "Pointing"
  claiming          | "Claiming"
  naked_pair        | "Naked pair"
  hidden_pair       | "Hidden pair"
  naked_triple      | "Naked triple"
  hidden_triple     | "Hidden triple"
  x_wing            | "X-wing"
  y_wing            | "Y-wing"
  swordfish         | "Swordfish"
}

pub data Step { technique: Technique, deduction: Deduction }

pub fn Step.fills(self, square: Square) -> Bool { @deduction.placed?.square == square }

pub fn Technique.patterns(self, board: Board) -> List<Pattern> {
  match self {
    :naked_single => patterns.naked_singles(board)
    :hidden_single => patterns.hidden_singles(board)
    :pointing => patterns.pointing(board)
    :claiming => patterns.claiming(board)
    :naked_pair => patterns.naked_sets(board, 2)
    :hidden_pair => patterns.hidden_sets(board, 2)
    :naked_triple => patterns.naked_sets(board, 3)
    :hidden_triple => patterns.hidden_sets(board, 3)
    :x_wing => patterns.fish(board, 2)
    :y_wing => patterns.y_wings(board)
    :swordfish => patterns.fish(board, 3)
  }
}

// The first deduction by this technique that would change the board.
pub fn Technique.find(self, board: Board) -> Deduction? {
  claim if result is some(found) { found.follows_from(board) and found.is_news(board) }

  claim if self == :naked_single and has_lone_candidate(board) { result is not none }

  for pattern in @patterns(board) {
    deduction = Deduction(board, pattern)
    if deduction.is_news(board) { return deduction }
  }

  none
}

pub fn next_step(board: Board) -> Step? {
  // A harder technique is used only when every easier one finds nothing.
  claim if result is some(step) {
    step.technique.find(board) == step.deduction and every easier: Technique {
      if Int(easier) < Int(step.technique) { easier.find(board) is none }
    }
  }

  // It gives up only when they all find nothing.
  claim if result is none {
    every technique: Technique { technique.find(board) is none }
  }

  // Nobody is shown anything harder, or told that it's hopeless, while a square has one candidate.
  claim if has_lone_candidate(board) { result?.technique == :naked_single }

  for technique in Technique.all {
    if technique.find(board) is some(deduction) { return Step { technique, deduction } }
  }

  none
}
