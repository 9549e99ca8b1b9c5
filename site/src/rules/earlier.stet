// The puzzles that others have replaced.
import json { Json }
import ./grid { PartGrid }
import ./puzzle { parse_puzzle }

const max_kept = 10

// Each is a puzzle's text, and the latest comes first.
pub data Earlier { texts: List<Text> = [] }
Earlier is Json

pub fn Earlier.add(edit self, replaced: Str) {
  claim @texts.first() == replaced and @texts.size <= 10

  // Nothing has to make room until there are ten, and then only the oldest or an outdated copy.
  claim every i in 0..min((old @texts).size, 9) {
    @texts.has((old @texts)[i])
      or ((old @texts).size >= 10 and is_outdated(old @texts, i, replaced))
  }

  // No puzzle's latest copy goes while there's an outdated copy of any puzzle.
  claim if (old @texts).size <= 10
      and any i in 0..(old @texts).size { is_outdated(old @texts, i, replaced) } {
    every i in 0..(old @texts).size {
      @texts.has((old @texts)[i]) or is_outdated(old @texts, i, replaced)
    }
  }

  if @texts.find_where(other => other == replaced) is some(at) {
    @texts.remove(at)
  } else if @texts.size >= max_kept and oldest_outdated(@texts, replaced) is some(at) {
    @texts.remove(at)
  }

  @texts.insert(0, replaced)
  @texts.truncate(max_kept)
}

fn oldest_outdated(texts: [Text], newcomer: Str) -> Int? {
  claim if result is some(at) { 0 <= at < texts.size and is_outdated(texts, at, newcomer) }
  claim every at in (result else -1) + 1..texts.size { not is_outdated(texts, at, newcomer) }

  var oldest: Int? = none, seen: List<PartGrid?> = [clues_in(newcomer)]
  for at, text in texts {
    invariant seen.size == at + 1 and seen[0] == clues_in(newcomer)
    invariant every i in 0..at { seen[i + 1] == clues_in(texts[i]) }

    clues = clues_in(text)
    if seen.has(clues) { oldest = at }
    seen.push(clues)
  }

  oldest
}

// Whether a later text, which may be the newcomer, is a copy of the same puzzle.
spec fn is_outdated(texts: [Text], at: Int, newcomer: Str) -> Bool {
  clues = clues_in(texts[at])
  clues_in(newcomer) == clues or any later in 0..at { clues_in(texts[later]) == clues }
}

// Texts with the same clues are copies of one puzzle, whatever their entries.
fn clues_in(text: Str) -> PartGrid? {
  parse_puzzle(text).clues() catch _ { none }
}

test "the same puzzle is kept once, and an eleventh pushes out the oldest" {
  var earlier = Earlier {}
  for name in "a b c d e f g h i j c k".words() { earlier.add(name) }
  expect earlier.texts.join(" ") == "k c j i h g f e d b"
}
