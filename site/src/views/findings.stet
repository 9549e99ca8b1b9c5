// What every tab says about the typed puzzle: what was just corrected, and what the review found.
import ../explain/verdicts { finding, what_was_corrected }
import ../state/editor
import ../state/focus
import ../state/player

// Beside a replay, there's no need to say that all is well.
pub view Findings() {
  <CorrectedList/>
  if player.mode == :typing or editor.reviewed.verdict is not :proper([]) { <FindingView/> }
}

view CorrectedList() {
  if editor.just_corrected.is_empty() { return }
  <p id="corrected" class="corrected" role="status">{what_was_corrected(editor.just_corrected)}</p>
}

view FindingView() {
  live found = finding(editor.reviewed, editor.puzzle)
  live correctable = editor.reviewed.corrections.size

  <div class="finding" data-tone={@found.tone.name} role="status">
    <strong>{@found.headline}</strong>
    <p>{@found.detail}</p>
    if @correctable > 0 {
      <button on.click={correct()}>
        if @correctable == 1 { "Correct it" } else { "Correct them" }
      </button>
    }
  </div>
}

// The button goes, so it hands the focus on. Where to depends on the replay, which has started over
// by the next draw, as it does after any change to the puzzle.
action correct() {
  skip if running

  editor.correct_entries()
  await next_draw()
  focus.hand_to_grid()

  // On a phone, going to the grid can scroll the list off the screen.
  Window.scroll_into_view("corrected")
}
