// The techniques, and the rule for choosing among them.
import ./board { Board }
import ./chains { ChainKind, kinds_are_as_defined, shortest_chain }
import ./deduction { Deduction, Pattern }
import ./definitions { is_chain, is_lost_to_chain, technique_of, yields, yields_nothing }
import ./grid { EitherOr, Mark, Square, clash }
import ./patterns { all_clear_rivals, cross_out, has_lone_candidate, place, place_nothing }

// From the easiest to the hardest.
pub table Technique | title: Str {
  naked_single      | "Naked single"
  hidden_single     | "Hidden single"
  pointing          | "Pointing"
  claiming          | "Claiming"
  naked_pair        | "Naked pair"
  hidden_pair       | "Hidden pair"
  naked_triple      | "Naked triple"
  hidden_triple     | "Hidden triple"
  x_wing            | "X-wing"
  y_wing            | "Y-wing"
  swordfish         | "Swordfish"
  x_chain           | "X-chain"
  xy_chain          | "XY-chain"
  mixed_chain       | "Mixed chain"
}

pub table Technique.chain_kind(self) -> ChainKind? {
  :x_chain     => :one_digit
  :xy_chain    => :squares
  :mixed_chain => :mixed
  else         => none
}

pub data Step { technique: Technique, deduction: Deduction }

pub fn Step.fills(self, square: Square) -> Bool { @deduction.placed?.square == square }

pub spec fn Technique.is_single(self) -> Bool { self is :naked_single | :hidden_single }

// The deduction changes the board, and only as this technique's definition allows.
pub spec fn Technique.explains(self, deduction: Deduction, board: Board) -> Bool {
  if deduction.placed is some(placed) {
    @is_single() and yields(self, board, placed) and every mark: Mark {
      if board.has(mark) { deduction.rules_out.has(mark) == clash(placed, mark) }
    }
  } else {
    not @is_single()
      and (any mark in deduction.rules_out { board.is_penciled(mark) })
      and every mark in deduction.rules_out {
        if board.is_penciled(mark) { yields(self, board, mark) }
      }
  }
}

// A chain's step shows a chain of its own kind, and no shorter one of that kind crosses anything
// out. Other steps show none.
pub spec fn Technique.shows(self, chain: [EitherOr], board: Board) -> Bool {
  opaque

  if @chain_kind() is none { return chain.is_empty() }
  is_chain(board, chain) and technique_of(chain) == self and every other: List<EitherOr> {
    every mark: Mark {
      if technique_of(other) == self and is_lost_to_chain(board, mark, other) {
        chain.size <= other.size
      }
    }
  }
}

// It's what its technique's name says, and no easier technique has anything to find.
pub spec fn Step.is_easiest_on(self, board: Board) -> Bool {
  @technique.explains(@deduction, board)
    and @technique.shows(@deduction.chain, board)
    and every easier: Technique {
      if Int(easier) < Int(@technique) { yields_nothing(easier, board) }
    }
}

// There are too many chains to list, so `find` searches for those.
pub fn Technique.patterns(self, board: Board) -> List<Pattern> {
  proved require @chain_kind() is none
  claim if @is_single() { all_clear_rivals(result, board) } else { place_nothing(result, board) }
  claim if board.is_tidy() {
    every mark: Mark {
      yields(self, board, mark)
        == if @is_single() { place(result, board, mark) } else { cross_out(result, board, mark) }
    }
  }

  match self {
    :naked_single => patterns.naked_singles(board)
    :hidden_single => patterns.hidden_singles(board)
    :pointing => patterns.pointing(board)
    :claiming => patterns.claiming(board)
    :naked_pair => patterns.naked_sets(board, 2)
    :hidden_pair => patterns.hidden_sets(board, 2)
    :naked_triple => patterns.naked_sets(board, 3)
    :hidden_triple => patterns.hidden_sets(board, 3)
    :x_wing => patterns.fish(board, 2)
    :y_wing => patterns.y_wings(board)
    :swordfish => patterns.fish(board, 3)
    :x_chain | :xy_chain | :mixed_chain => never
  }
}

// The first deduction by this technique that would change the board.
pub fn Technique.find(self, board: Board) -> Deduction? {
  claim if result is some(found) { found.follows_from(board) and found.is_news(board) }

  // Unlike the next claim, this holds even if the board isn't tidy.
  claim if self == :naked_single and has_lone_candidate(board) { result is not none }

  claim if board.is_tidy() {
    if result is some(found) {
      @may_find_an_easier_chain(board) or (@explains(found, board) and @shows(found.chain, board))
    } else {
      yields_nothing(self, board)
    }
  }

  if @chain_kind() is some(kind) { return @find_chain(board, kind) }

  noticed = @patterns(board)
  for i, pattern in noticed {
    invariant every k in 0..i {
      not @is_single() and every mark: Mark { not noticed[k].crosses_out(board, mark) }
    }

    deduction = Deduction(board, pattern)
    if deduction.is_news(board) { return deduction }
  }

  none
}

// `next_step` never looks for a mixed chain on such a board.
spec fn Technique.may_find_an_easier_chain(self, board: Board) -> Bool {
  self == :mixed_chain
    and not (yields_nothing(:x_chain, board) and yields_nothing(:xy_chain, board))
}

fn Technique.find_chain(self, board: Board, kind: ChainKind) -> Deduction? {
  proved require @chain_kind() == kind
  claim if result is some(found) { found.follows_from(board) and found.is_news(board) }
  claim if board.is_tidy() {
    if result is some(found) {
      @may_find_an_easier_chain(board) or (@explains(found, board) and @shows(found.chain, board))
    } else {
      yields_nothing(self, board)
    }
  }

  prove every chain: List<EitherOr> {
    every mark: Mark {
      if board.is_tidy() {
        kind.crosses_out(chain, board, mark)
          == (is_lost_to_chain(board, mark, chain)
            and (kind == :mixed or technique_of(chain) == self))
      }
    }
  } by {
    kinds_are_as_defined(board, kind, chain, mark)
  }

  Deduction.along(board, try shortest_chain(board, kind))
}

pub fn next_step(board: Board) -> Step? {
  // A harder technique is used only when every easier one finds nothing.
  claim if result is some(step) {
    step.technique.find(board) == step.deduction and every easier: Technique {
      if Int(easier) < Int(step.technique) { easier.find(board) is none }
    }
  }

  // It gives up only when they all find nothing.
  claim if result is none {
    every technique: Technique { technique.find(board) is none }
  }

  // Both of those hold by the techniques' definitions, and not just by what `find` sees.
  claim if board.is_tidy() {
    if result is some(step) {
      step.is_easiest_on(board)
    } else {
      every technique: Technique { yields_nothing(technique, board) }
    }
  }

  // Nobody is shown anything harder, or told that it's hopeless, while a square has one candidate.
  // Unlike the last claim, this holds even if the board isn't tidy.
  claim if has_lone_candidate(board) { result?.technique == :naked_single }

  for technique in Technique.all {
    if technique.find(board) is some(deduction) { return Step { technique, deduction } }
  }

  none
}
