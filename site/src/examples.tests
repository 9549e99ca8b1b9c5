import ./rules/review { review }
import ./rules/techniques { Technique }

// The hardest technique that it takes, or none if they run out.
fn hardest(example: Example) -> Technique? {
  replay = review(example.puzzle()).replay else panic("it has a solution")
  if not replay.end().is_full() { return none }
  replay.steps.max_by(step => Int(step.technique))?.technique
}

expect Example.all.all(example => review(example.puzzle()).verdict == :proper([]))

expect Example.all.map(hardest)
  == [:naked_pair, :hidden_single, :hidden_pair, :y_wing, :swordfish, :x_chain, none]
