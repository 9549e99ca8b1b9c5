// How many steps each empty square needs. This helps in choosing one, and gives no digit away.
import ../rules/grid { Square, all_squares }
import ../rules/puzzle { Puzzle }
import ../rules/replay { Replay }
import ../rules/trim { openings_of, route_to }
import ./picture { Picture, board_picture }

pub data Distance { key square: Square, steps: Int }

// The squares that the replay fills, with the nearest first.
pub fn distances(whole: Replay) -> List<Distance> {
  claim terminates
  claim never panics except ["deep recursion"]

  openings = openings_of(whole)
  var found = List<Distance>()
  for i, step in whole.steps {
    placed = step.deduction.placed else continue
    found.push(Distance { square: placed.square, steps: route_to(whole, i, openings).size })
  }

  found.sorted_by(distance => (distance.steps, distance.square))
}

pub fn distance_picture(puzzle: Puzzle, whole: Replay, reached: [Distance]) -> Picture {
  var picture = board_picture(puzzle, whole, 0)
  for edit shown in picture.squares {
    shown.marks = []
    if shown.written is none { shown.reach = :beyond }
  }

  for distance in reached {
    picture.squares[distance.square].reach = :steps(distance.steps)
  }

  picture
}
