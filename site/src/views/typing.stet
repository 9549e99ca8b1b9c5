import icons { Icon }
import ../rules/grid { all_digits }
import ../state/editor { Pen }
import ../state/focus
import ../state/keys
import ./findings { Findings }

fn take_up(pen: Pen) {
  editor.use_pen(pen)
  focus.hand_to_cursor()
}

pub view TypingPanel() {
  <div class="segmented pens" role="group" aria-label="What you're typing">
    <button aria-pressed={editor.pen == :clue} on.click={take_up(:clue)}>
      <span class="clue">"Clues"</span>
    </button>
    <button aria-pressed={editor.pen == :entry} on.click={take_up(:entry)}>
      <span class="entry">"My entries"</span>
    </button>
  </div>
  <Keypad/>
  <Findings/>
  if editor.reviewed.replay is not none {
    <div class="onward">
      <button class="primary" on.click={keys.make(:choose)}>"Explain one square"</button>
      <button on.click={focus.switch_to(:whole)}>"Replay it all"</button>
    </div>
  }
}

view Keypad() {
  <div class="keypad">
    for digit in all_digits {
      <button
        class="digit-key {editor.pen.name}"
        aria-label="Write {digit}"
        on.click={editor.write(digit)}
      >
        {digit}
      </button>
    }
  </div>
  <div class="tools">
    <button on.click={editor.move_on()}><Icon name={icons.space}/>"Skip"</button>
    <button on.click={editor.erase()}><Icon name={icons.delete}/>"Erase"</button>
    <button disabled={not editor.can_undo} on.click={editor.undo_change()}>
      <Icon name={icons.undo_2}/>"Undo"
    </button>
    <button disabled={not editor.can_redo} on.click={editor.redo_change()}>
      <Icon name={icons.redo_2}/>"Redo"
    </button>
  </div>
  <p class="muted">
    match editor.pen {
      :clue => "Type the clues row by row. The cursor moves on by itself, and Space skips a blank."
      :entry => "Choose a square, and type the digit that you wrote there."
    }
  </p>
}
