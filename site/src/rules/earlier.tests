import random
import ./helpers { puzzle_of }

// Each puzzle has its one clue in a square of its own, and each of its copies has another entry.
data Kept { puzzle: Int, entry: Int }

fn Kept.to_text(self) -> Text { puzzle_of("+{@entry}{".".repeat(@puzzle)}1").to_text() }

test "the earlier puzzle to go is the oldest with a later copy, or else the oldest" (seed: u64) {
  var rng = random.new(seed), earlier = Earlier {}, oldest_first = List<Kept>()
  puzzle_count = 1 + rng.below(14)
  for _ in 0..40 {
    newcomer = Kept { puzzle: rng.below(puzzle_count), entry: 1 + rng.below(9) }
    oldest_first = oldest_first.filter(it => it != newcomer) + [newcomer]
    if oldest_first.size == 11 {
      with_later = oldest_first.filter(it => {
        oldest_first.filter(other => other.puzzle == it.puzzle).last() != it
      })

      goes = with_later.first() else oldest_first[0]
      oldest_first.retain(it => it != goes)
    }

    earlier.add(newcomer.to_text())
    expect earlier.texts == oldest_first.reversed().map(it => it.to_text())
  }
}
