// Choosing the square to ask about.
import icons { Icon }
import ../explain/names { square_name }
import ../rules/grid { Square }
import ../state/focus
import ../state/keys
import ../state/player

const suggestions = 5

pub view ChoosingPanel() {
  <section class="scene" aria-live="polite">
    if player.target is some(square) {
      <h2>"{square_name(square)} is out of reach"</h2>
      <p class="argument">
        "The techniques run out before they get to it, and this page doesn't guess. It follows "
        "chains of up to five either-ors."
      </p>
    } else {
      <h2>"Which square are you stuck on?"</h2>
      <p class="argument">
        "Choose an empty square to replay only the deductions behind it. Each one says how many "
        "steps that takes. The rest of the puzzle stays yours to solve."
      </p>
    }
    if player.reached.is_empty() {
      <p class="muted">"There's no empty square that the techniques can fill."</p>
    } else {
      <p class="muted">"For the smallest hint, try one of the nearest."</p>
      <p class="chips nearest">
        for near in player.reached.first_items(suggestions) {
          <button
            on.click={
              player.pick(near.square)
              focus.hand_to_grid()
            }
          >
            "{square_name(near.square)} · {near.steps.with_noun("step", "steps")}"
          </button>
        }
      </p>
    }
  </section>
}

pub view TargetBar(square: Square) {
  <div class="row">
    <strong>"Only what {square_name(square)} needs"</strong>
    <button class="end" on.click={keys.make(:choose)}>
      <Icon name={icons.locate_fixed}/>"Choose another"
    </button>
  </div>
}
