// What the keyboard does.
import browser
import widgets/shortcuts { Command }
import ../rules/grid { Digit }
import ./editor
import ./player { Mode }

pub type Move =
  | cursor(across: Int, down: Int)
  | erase
  | erase_here
  | undo
  | redo
  | next
  | back
  | start
  | end
  | play
  | choose

const moving: List<Command<Move>> = [
  Command { id: :cursor(-1, 0), label: "Move left", keys: "left" },
  Command { id: :cursor(1, 0), label: "Move right", keys: "right" },
  Command { id: :cursor(0, -1), label: "Move up", keys: "up" },
  Command { id: :cursor(0, 1), label: "Move down", keys: "down" },
]

const typing: List<Command<Move>> = [
  Command { id: :erase, label: "Erase, going back if need be", keys: "backspace" },
  Command { id: :erase_here, label: "Erase this square", keys: "delete" },
  Command { id: :undo, label: "Undo", keys: "mod+z" },
  Command { id: :redo, label: "Redo", keys: "mod+shift+z" },
]

const replaying: List<Command<Move>> = [
  Command { id: :next, label: "Next step", keys: "right" },
  Command { id: :back, label: "Step back", keys: "left" },
  Command { id: :start, label: "Go to the start", keys: "home" },
  Command { id: :end, label: "Go to the end", keys: "end" },
  Command { id: :play, label: "Play or pause", keys: "p" },
  Command { id: :choose, label: "Choose a square", keys: "c" },
]

pub live commands = if player.mode == :typing {
  moving + typing
} else if player.is_choosing {
  moving
} else {
  replaying
}

var listener = shortcuts.Listener()

// Whether the focus is where a click left it, which isn't where the person chose to send the keys.
var is_after_click = false

// The focus comes back here from a menu, a dialog, a toast or another window, which isn't a move.
var last_button: browser.Element? = none

// Menus and dialogs keep some events to themselves, so those are heard on their way down.
pub fn watch_focus(page: HTMLElement) {
  page.on_pointerdown(event => notice_click(event), capture: true)
  page.on_focusin(event => notice_focus(event))
  document.on_keydown(event => notice_tab(event), capture: true)
}

// Menus and toasts are popovers.
fn button_of(event: Event) -> browser.Element? {
  event.target?.as<browser.Element>()?.closest("button:enabled:not(dialog *, [popover] *)")
}

fn notice_click(event: Event) {
  @is_after_click = true
  if button_of(event) is some(button) { @last_button = button }
}

// The page hears no key when the focus comes by a screen reader, or from the browser's own bars.
fn notice_focus(event: Event) {
  button = button_of(event) else return
  if @last_button != button { @is_after_click = false }
  @last_button = button
}

// A Tab reaches even the button that was clicked, unless it's pressed in a dialog.
fn notice_tab(key: KeyboardEvent) {
  if key.key != "Tab" or key.ctrl_key or key.meta_key or key.alt_key { return }
  if Window.find("dialog", "id").is_empty() { @is_after_click = false }
}

pub fn press(key: KeyEvent) {
  // A dialog keeps every key to itself, but a menu passes on those that it has no use for.
  if not Window.find("[role=menu]", "role").is_empty() { return }
  if @listener.press(key, @commands) is some(move) {
    make(move)
  } else if player.mode == :typing {
    if key.key == " " { press_space(key) } else { type_in(key) }
  }
}

pub fn make(move: Move) {
  match move {
    :cursor(across, down) => editor.move_by(across, down)
    :erase => editor.erase()
    :erase_here => editor.erase_here()
    :undo => editor.undo_change()
    :redo => editor.redo_change()
    :next => player.go_to(player.position + 1)
    :back => player.go_to(player.position - 1)
    :start => player.go_to(0)
    :end => player.go_to(player.last_position)
    :play => player.toggle_playing()
    :choose => player.choose_again()
  }

  focus_mode()
}

// A zero or a dot is a blank, as it is in a puzzle's text.
fn type_in(key: KeyEvent) {
  if key.ctrl or key.meta or key.alt or key.in_text_field { return }
  number = (if key.key == "." { some(0) } else { key.key.to_int() }) else return
  key.prevent_default()
  editor.write(Digit.of(number))
  focus_cursor()
}

// Space skips a blank, unless it's for a button or a tab that was reached by keyboard.
fn press_space(key: KeyEvent) {
  is_on_button = not Window.find("button:focus:enabled:not(.square)", "id").is_empty()
  if is_on_button and not @is_after_click { return }
  key.prevent_default()
  editor.move_on()
  focus_cursor()
}

// The tabs and the slider have their own use for these keys.
pub fn press_on_control(key: KeyEvent) {
  if key.key is "ArrowLeft" | "ArrowRight" | "Home" | "End" { key.stop_propagation() }
}

pub fn switch_to(mode: Mode) {
  player.show(mode)
  focus_mode()
}

pub fn focus_mode() {
  if player.mode == :typing or player.is_choosing { focus_cursor() } else { Window.focus("grid") }
}

pub fn focus_cursor() { Window.focus("square-{editor.cursor}") }
