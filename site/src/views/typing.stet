import icons { Icon }
import ../explain/verdicts { finding, what_was_corrected }
import ../rules/grid { all_digits }
import ../state/editor { Pen }
import ../state/focus
import ../state/keys
import ../state/player

fn take_up(pen: Pen) {
  editor.use_pen(pen)
  focus.hand_to_cursor()
}

pub view TypingPanel() {
  <div class="segmented pens" role="group" aria-label="What you're typing">
    <button aria-pressed={editor.pen == :clue} on.click={take_up(:clue)}>
      <span class="clue">"Clues"</span>
    </button>
    <button aria-pressed={editor.pen == :entry} on.click={take_up(:entry)}>
      <span class="entry">"My entries"</span>
    </button>
  </div>
  <Keypad/>
  <CorrectedList/>
  <FindingView/>
  if editor.reviewed.replay is not none {
    <div class="onward">
      <button class="primary" on.click={keys.make(:choose)}>"Explain one square"</button>
      <button on.click={focus.switch_to(:whole)}>"Replay it all"</button>
    </div>
  }
}

view Keypad() {
  <div class="keypad">
    for digit in all_digits {
      <button
        class="digit-key {editor.pen.name}"
        aria-label="Write {digit}"
        on.click={editor.write(digit)}
      >
        {digit}
      </button>
    }
  </div>
  <div class="tools">
    <button on.click={editor.move_on()}><Icon name={icons.space}/>"Skip"</button>
    <button on.click={editor.erase()}><Icon name={icons.delete}/>"Erase"</button>
    <button disabled={not editor.can_undo} on.click={editor.undo_change()}>
      <Icon name={icons.undo_2}/>"Undo"
    </button>
    <button disabled={not editor.can_redo} on.click={editor.redo_change()}>
      <Icon name={icons.redo_2}/>"Redo"
    </button>
  </div>
  <p class="muted">
    match editor.pen {
      :clue => "Type the clues row by row. The cursor moves on by itself, and Space skips a blank."
      :entry => "Choose a square, and type the digit that you wrote there."
    }
  </p>
}

pub view FindingView() {
  live found = finding(editor.reviewed, editor.puzzle)
  live correctable = editor.reviewed.corrections.size

  // The button is about to go, so it hands the focus on. Where that belongs depends on the replay,
  // which wouldn't start over by itself until afterward.
  fn correct() {
    editor.correct_entries()
    player.start_over()
    focus.hand_to_grid()

    // On a phone, going to the grid can scroll the list off the screen.
    Window.scroll_into_view("corrected")
  }

  <div class="finding" data-tone={@found.tone.name} role="status">
    <strong>{@found.headline}</strong>
    <p>{@found.detail}</p>
    if @correctable > 0 {
      <button on.click={correct()}>
        if @correctable == 1 { "Correct it" } else { "Correct them" }
      </button>
    }
  </div>
}

pub view CorrectedList() {
  if editor.just_corrected.is_empty() { return }
  <p id="corrected" class="corrected" role="status">{what_was_corrected(editor.just_corrected)}</p>
}
