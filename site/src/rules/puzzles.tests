// Puzzles for tests. Their solutions were worked out by a separate program.
import ./grid { Square }
import ./helpers { puzzle_of }
import ./puzzle { Puzzle }

pub data Known { clues: Text, solution: Text }

// It needs only singles.
pub const singles_only = Known {
  clues: "..25.46...46....1..8..1324.4.7.9....8..4.6..1....3.9.4.2374..9..7....15...83.94..",
  solution: "192574638346982715785613249467195382839426571251837964523741896974268153618359427",
}

// It needs a hidden triple.
pub const with_triples = Known {
  clues: "6.....5.....5.26.3...1.6..7.23..5.4.9.6...3.2.7.2..86.2..6.8...4.53.7.....9.....8",
  solution: "648973521791542683532186497823765149956814372174239865217658934485397216369421758",
}

// It needs a naked triple, two X-wings and a Y-wing.
pub const with_wings = Known {
  clues: "....9.3.4..2...18....13...9.542..9.3.........1.7..326.5...86....63...7..2.8.7....",
  solution: "716892354932654187845137629654218973329765841187943265571386492463529718298471536",
}

// It needs a swordfish.
pub const with_swordfish = Known {
  clues: ".18...9.......62.4.....3...19..5.8.....2.1.....5.4..27...5.....8.41.......1...59.",
  solution: "718425936539716284246893715192657843487231659365948127973582461854169372621374598",
}

// Its first step is an X-chain of two.
pub const with_x_chain = Known {
  clues: "6384179254958327161..9564382.6.8....94.26587.....4.6.251.674.89..4.9..67769.281..",
  solution: "638417925495832716127956438276189543943265871851743692512674389384591267769328154",
}

// Its first step is an XY-chain of four.
pub const with_xy_chain = Known {
  clues: "78...13963...7982...93.857.428136759537294168.9...74329..7.32.5.7..159.3853942617",
  solution: "782451396345679821169328574428136759537294168691587432914763285276815943853942617",
}

// It begins with an X-chain, and then a mixed chain.
pub const with_mixed_chain = Known {
  clues: ".9.1.3...18.67294.2....51..724319856951...374368457219..97....181.534.9......1.8.",
  solution: "495183762183672945276945138724319856951826374368457219539768421812534697647291583",
}

// Without chains, the techniques would run out with 35 squares empty.
pub const extreme = Known {
  clues: "..3..719..6.8..4....9.5..2..46.1......5...3......4.65..5..8.2....8..5.3..249..5..",
  solution: "583427196261839475479156823746513982815692347932748651657384219198265734324971568",
}

// After three mixed chains, the techniques run out with 40 squares empty.
pub const too_hard = Known {
  clues: "4.1.3..52....4.6..6.32.7....3.4..7.5.4.....2.8.6..2.1....9.35.6..9.6....36..2.1.7",
  solution: "471836952285149673693257841932481765147695328856372419724913586519768234368524197",
}

// The search runs out of trials on these clues.
pub const unsettled =
  "93..6.2.......7...............5........7..3...2.6.84..3.2.4............1........6"

pub const all: List<Known> = [
  singles_only, with_triples, with_wings, with_swordfish, with_x_chain, with_xy_chain,
  with_mixed_chain, extreme, too_hard,
]

// One of them, for a number that a test was given.
pub fn picked(pick: u8) -> Known { all[Int(pick) % all.size] }

// Each of the squares loses its clue, or gets the solution's if it has none.
pub fn Known.with_toggled(self, squares: [Square]) -> Puzzle {
  solution = puzzle_of(@solution)
  var puzzle = puzzle_of(@clues)
  for square in squares {
    edit cell = puzzle.cells[square]
    cell = if cell is :blank { solution.cells[square] } else { :blank }
  }

  puzzle
}
