// How many steps each empty square needs. This helps in choosing one, and gives no digit away.
import ../rules/grid { Square, all_squares }
import ../rules/puzzle { Puzzle }
import ../rules/replay { Replay, is_by_the_book }
import ../rules/trim { head_starts_of, route_to, trim }
import ./picture { Picture, board_picture }

pub data Distance { key square: Square, steps: Int }

// The squares that the replay fills, with the nearest first.
pub fn distances(whole: Replay) -> List<Distance> {
  // There's a count for just the squares that have a replay, and it's that replay's length.
  claim every square: Square {
    (any distance in result { distance.square == square })
      == whole.steps.any(step => step.fills(square))
  }

  claim if is_by_the_book(whole) {
    every distance in result { is_replay_length(distance, whole) }
  }

  claim every i in 1..result.size { result[i - 1].steps <= result[i].steps }
  claim terminates
  claim never panics except ["deep recursion"]

  head_starts = head_starts_of(whole)
  var found = List<Distance>()
  for i, step in whole.steps {
    invariant if is_by_the_book(whole) {
      every distance in found { is_replay_length(distance, whole) }
    }

    placed = step.deduction.placed else continue
    found.push(Distance { square: placed.square, steps: route_to(whole, i, head_starts).size })
  }

  found.sorted_by(distance => (distance.steps, distance.square))
}

spec fn is_replay_length(distance: Distance, whole: Replay) -> Bool {
  if trim(whole, distance.square) returns some(trimmed) {
    trimmed.replay.steps.size == distance.steps
  }
}

pub fn distance_picture(puzzle: Puzzle, whole: Replay, reached: [Distance]) -> Picture {
  var picture = board_picture(puzzle, whole, 0)
  for edit shown in picture.squares {
    shown.marks = []
    if shown.written is none { shown.reach = :beyond }
  }

  for distance in reached {
    picture.squares[distance.square].reach = :steps(distance.steps)
  }

  picture
}
