// What the keyboard does.
import widgets/shortcuts { Command }
import ../rules/grid { Digit }
import ./editor

pub type Move = cursor(across: Int, down: Int) | erase | erase_here | undo | redo

const typing: List<Command<Move>> = [
  Command { id: :cursor(-1, 0), label: "Move left", keys: "left" },
  Command { id: :cursor(1, 0), label: "Move right", keys: "right" },
  Command { id: :cursor(0, -1), label: "Move up", keys: "up" },
  Command { id: :cursor(0, 1), label: "Move down", keys: "down" },
  Command { id: :erase, label: "Erase, going back if need be", keys: "backspace" },
  Command { id: :erase_here, label: "Erase this square", keys: "delete" },
  Command { id: :undo, label: "Undo", keys: "mod+z" },
  Command { id: :redo, label: "Redo", keys: "mod+shift+z" },
]

var listener = shortcuts.Listener()

pub fn press(key: KeyEvent) {
  if @listener.press(key, typing) is some(move) { make(move) } else { type_in(key) }
}

fn make(move: Move) {
  match move {
    :cursor(across, down) => editor.move_by(across, down)
    :erase => editor.erase()
    :erase_here => editor.erase_here()
    :undo => editor.undo_change()
    :redo => editor.redo_change()
  }

  focus_cursor()
}

// A zero or a dot is a blank, as it is in a puzzle's text.
fn type_in(key: KeyEvent) {
  if key.ctrl or key.meta or key.alt or key.in_text_field { return }
  number = (if key.key == "." { some(0) } else { key.key.to_int() }) else return
  key.prevent_default()
  editor.write(Digit.of(number))
  focus_cursor()
}

// Space is only heard on the grid, since anywhere else it presses a button.
pub fn press_on_grid(key: KeyEvent) {
  if key.key != " " { return }
  key.prevent_default()
  editor.move_on()
  focus_cursor()
}

pub fn focus_cursor() { Window.focus("square-{editor.cursor}") }
