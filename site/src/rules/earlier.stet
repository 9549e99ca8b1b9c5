// The puzzles that others have replaced.
import json { Json }

const max_kept = 10

// Each is a puzzle's text, and the latest comes first.
pub data Earlier { texts: List<Text> = [] }
Earlier is Json

pub fn Earlier.add(edit self, replaced: Str) {
  claim @texts.first() == replaced and @texts.size <= 10

  // Only the oldest of ten ever has to make room.
  claim every i in 0..min((old @texts).size, 9) { @texts.has((old @texts)[i]) }

  @texts.retain(other => other != replaced)
  @texts.insert(0, replaced)
  @texts.truncate(max_kept)
}

test "the same puzzle is kept once, and an eleventh pushes out the oldest" {
  var earlier = Earlier {}
  for name in "a b c d e f g h i j c k".words() { earlier.add(name) }
  expect earlier.texts.join(" ") == "k c j i h g f e d b"
}
