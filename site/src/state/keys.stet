// What each key does.
import widgets/shortcuts { Command }
import ../rules/grid { Digit }
import ./editor
import ./focus
import ./player

pub type Move =
  | cursor(across: Int, down: Int)
  | erase
  | erase_here
  | undo
  | redo
  | next
  | back
  | start
  | end
  | play
  | choose

const moving: List<Command<Move>> = [
  Command { id: :cursor(-1, 0), label: "Move left", keys: "left" },
  Command { id: :cursor(1, 0), label: "Move right", keys: "right" },
  Command { id: :cursor(0, -1), label: "Move up", keys: "up" },
  Command { id: :cursor(0, 1), label: "Move down", keys: "down" },
]

const typing: List<Command<Move>> = [
  Command { id: :erase, label: "Erase, going back if need be", keys: "backspace" },
  Command { id: :erase_here, label: "Erase this square", keys: "delete" },
  Command { id: :undo, label: "Undo", keys: "mod+z" },
  Command { id: :redo, label: "Redo", keys: "mod+shift+z" },
]

const replaying: List<Command<Move>> = [
  Command { id: :next, label: "Next step", keys: "right" },
  Command { id: :back, label: "Step back", keys: "left" },
  Command { id: :start, label: "Go to the start", keys: "home" },
  Command { id: :end, label: "Go to the end", keys: "end" },
  Command { id: :play, label: "Play or pause", keys: "p" },
  Command { id: :choose, label: "Choose a square", keys: "c" },
]

pub live commands = if player.mode == :typing {
  moving + typing
} else if player.is_choosing {
  moving
} else {
  replaying
}

var listener = shortcuts.Listener()

pub fn press(key: KeyEvent) {
  // A dialog keeps every key to itself, but a menu passes on those that it has no use for.
  if not Window.find("[role=menu]", "role").is_empty() { return }
  if @listener.press(key, @commands) is some(move) {
    make(move)
  } else if player.mode == :typing {
    if key.key == " " { press_space(key) } else { type_in(key) }
  }
}

pub fn make(move: Move) {
  match move {
    :cursor(across, down) => editor.move_by(across, down)
    :erase => editor.erase()
    :erase_here => editor.erase_here()
    :undo => editor.undo_change()
    :redo => editor.redo_change()
    :next => player.go_to(player.position + 1)
    :back => player.go_to(player.position - 1)
    :start => player.go_to(0)
    :end => player.go_to(player.last_position)
    :play => player.toggle_playing()
    :choose => player.choose_again()
  }

  focus.hand_to_grid()
}

// A zero or a dot is a blank, as it is in a puzzle's text.
fn type_in(key: KeyEvent) {
  if key.ctrl or key.meta or key.alt or key.in_text_field { return }
  number = (if key.key == "." { some(0) } else { key.key.to_int() }) else return
  key.prevent_default()
  editor.write(Digit.of(number))
  focus.hand_to_cursor()
}

// Space skips a blank, unless it's for a button or a tab that was reached by keyboard.
fn press_space(key: KeyEvent) {
  if focus.is_on_button_by_keyboard() { return }
  key.prevent_default()
  editor.move_on()
  focus.hand_to_cursor()
}

// The tabs and the slider have their own use for these keys.
pub fn press_on_control(key: KeyEvent) {
  if key.key is "ArrowLeft" | "ArrowRight" | "Home" | "End" { key.stop_propagation() }
}
