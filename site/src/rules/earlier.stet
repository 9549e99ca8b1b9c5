// The puzzles that others have replaced.
import json { Json }
import ./grid { PartGrid }
import ./puzzle { parse_puzzle }

const max_kept = 10

// Each is a puzzle's text, and the latest comes first.
pub data Earlier { texts: List<Text> = [] }
Earlier is Json

pub fn Earlier.add(edit self, replaced: Str) {
  claim @texts.first() == replaced and @texts.size <= 10

  // Only the oldest of ten ever has to make room.
  claim every i in 0..min((old @texts).size, 9) { @texts.has((old @texts)[i]) }

  // No puzzle's latest copy goes while an older copy of any puzzle stays.
  claim if (old @texts).size <= 10 and any i in 0..@texts.size { is_older_copy(@texts, i) } {
    every i in 0..(old @texts).size {
      @texts.has((old @texts)[i])
        or is_older_copy(old @texts, i)
        or clues_in((old @texts)[i]) == clues_in(replaced)
    }
  }

  @texts.retain(other => other != replaced)
  @texts.insert(0, replaced)
  @texts.truncate(max_kept)
}

spec fn is_older_copy(texts: [Text], at: Int) -> Bool {
  any later in 0..at { clues_in(texts[later]) == clues_in(texts[at]) }
}

// Texts with the same clues are copies of one puzzle, whatever their entries.
fn clues_in(text: Str) -> PartGrid? {
  parse_puzzle(text).clues() catch _ { none }
}

test "the same puzzle is kept once, and an eleventh pushes out the oldest" {
  var earlier = Earlier {}
  for name in "a b c d e f g h i j c k".words() { earlier.add(name) }
  expect earlier.texts.join(" ") == "k c j i h g f e d b"
}
