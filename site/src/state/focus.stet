// Where the keys go: how the focus got to where it is, and handing it to the grid.
import browser
import ./editor
import ./player { Mode }

// A click leaves the focus on a button, though that isn't where the person chose to send the keys.
// A click on a tab doesn't, since it hands them to the grid.
type Means = keyboard | click | click_on_tab

// `button` is the last one to be clicked or to get the focus, outside any dialog, menu or toast.
data LastMove { by: Means, button: browser.Element? }

var last_move = LastMove { by: :keyboard, button: none }

type Sign = press(browser.Element?) | release_on_tabs | focus(browser.Element?) | tab_key

// This is the whole rule for telling a click from the keyboard.
fn notice(sign: Sign) {
  @last_move = match sign {
    :press(button) => LastMove { by: :click, button: button else @last_move.button }
    :release_on_tabs => LastMove { by: :click_on_tab, button: none }

    // Going to the grid is part of that click, which has yet to select its tab.
    :focus(some(button)) if @last_move.by == :click_on_tab and is_square(button) => LastMove {
      by: :click_on_tab,
      button,
    }

    // No key is heard when the focus comes by a screen reader, or from the browser's own bars.
    // It hasn't moved if it only comes back from a menu, a dialog, a toast or another window.
    :focus(some(button)) if @last_move.button != button => LastMove { by: :keyboard, button }

    // A Tab reaches even the button that was clicked, unless it's pressed in a dialog.
    :tab_key if Window.find("dialog", "id").is_empty() => LastMove { ..@last_move, by: :keyboard }
    else => return
  }
}

// Only then does Space press a button or a tab, in place of skipping a blank.
pub fn is_on_button_by_keyboard() -> Bool {
  is_on_button = not Window.find("button:focus:enabled:not(.square)", "id").is_empty()
  is_on_button and @last_move.by != :click
}

// Menus and dialogs keep some events to themselves, so those are heard on their way down.
pub fn watch(page: HTMLElement) {
  page.on_pointerdown(event => notice(:press(button_of(event))), capture: true)
  page.on_focusin(event => notice(:focus(button_of(event))))
  document.on_keydown(event => if is_tab_key(event) { notice(:tab_key) }, capture: true)
}

// Menus and toasts are popovers.
fn button_of(event: Event) -> browser.Element? {
  event.target?.as<browser.Element>()?.closest("button:enabled:not(dialog *, [popover] *)")
}

fn is_square(button: browser.Element) -> Bool { button.matches(".square") }

// With any of these held, a Tab goes to another window or browser tab.
fn is_tab_key(key: KeyboardEvent) -> Bool {
  key.key == "Tab" and not (key.ctrl_key or key.meta_key or key.alt_key)
}

// This can't wait for `select_tab`, since a click on the chosen tab selects nothing. Nor does that
// click bubble.
pub fn release_on_tabs() {
  notice(:release_on_tabs)
  hand_to_grid()
}

// The arrows go from tab to tab while one has the focus, so only a click takes it away.
pub fn select_tab(mode: Mode) {
  if @last_move.by == :click_on_tab { switch_to(mode) } else { player.show(mode) }
}

pub fn switch_to(mode: Mode) {
  player.show(mode)
  hand_to_grid()
}

// A replay has no cursor to move, so there the grid as a whole takes the focus.
pub fn hand_to_grid() {
  if player.mode == :typing or player.is_choosing { hand_to_cursor() } else { Window.focus("grid") }
}

pub fn hand_to_cursor() { Window.focus("square-{editor.cursor}") }
