// What the page's tests do in a browser tab, and what they read back from it.
import test_tabs { BrowserTab, css, open_tab }

pub const modes: List<Text> = ["Type it in", "One square", "Whole puzzle"]

// Starts a new puzzle, and types its clues.
pub fn typed(clues: Str) -> BrowserTab {
  tab = open_tab("/")
  tab.click("New puzzle")
  type_clues(tab, clues)
  tab
}

// Types them as a person would, with Space for each dot.
pub fn type_clues(tab: BrowserTab, clues: Str) {
  for char in clues.chars {
    tab.press(if char == '.' { "space" } else { "{char}" })
  }
}

// This leaves the page on "Whole puzzle".
pub fn open_example(tab: BrowserTab, title: Str) {
  tab.click("Open")
  tab.click(title)
}

pub fn paste_puzzle(tab: BrowserTab, text: Str) {
  tab.click("Open")
  tab.click("Paste a puzzle…")
  tab.type("Its 81 squares", text)
  tab.click("Open it")
}

pub fn press_all(tab: BrowserTab, keys: [Text]) {
  for key in keys { tab.press(key) }
}

pub fn click_square(tab: BrowserTab, name: Str) { tab.click(css("[data-square={name}]")) }

pub fn enter(tab: BrowserTab, name: Str, digit: Int) {
  tab.click("My entries")
  click_square(tab, name)
  tab.click("Write {digit}")
}

// Goes the other way round while there's a toast, since a test tab can't get past one to the top.
pub fn tab_to(tab: BrowserTab, target: Str) {
  key = if tab.count(css(".toast")) == 0 { "tab" } else { "shift+tab" }
  for _ in 0..40 {
    if tab.is_focused(target) { return }
    tab.press(key)
  }

  panic("the Tab key never got to {target}")
}

// The digits on the grid in reading order, with a dot for a square that has none.
pub fn digits_shown(tab: BrowserTab) -> Text {
  all_names().map(name => tab.texts(css("[data-square={name}] .digit")).first() else ".").join("")
}

pub fn first_row(tab: BrowserTab) -> Text { digits_shown(tab)[..9] }

// The names of the squares that match the rest of a selector, such as " .deduced".
pub fn squares_with(tab: BrowserTab, selector: Str) -> Text {
  all_names().filter(name => tab.count(css("[data-square={name}]{selector}")) > 0).join(" ")
}

pub fn all_names() -> List<Text> {
  List.filled_by(81, i => "{"ABCDEFGHI"[i % 9..i % 9 + 1]}{i / 9 + 1}")
}

pub fn text_of(tab: BrowserTab, selector: Str) -> Text { tab.texts(css(selector)).join(" | ") }

pub fn chosen_tab(tab: BrowserTab) -> Text { text_of(tab, "[role=tab][aria-selected=true]") }

// The name of the square that has the cursor. The whole replay shows none.
pub fn cursor_of(tab: BrowserTab) -> Text? {
  if tab.count(css(".cursor")) == 0 { none } else { tab.attribute(css(".cursor"), "data-square") }
}

pub fn has_menu_or_dialog(tab: BrowserTab) -> Bool { tab.count(css("[role=menu], dialog")) > 0 }

// `chosen` has the chosen tab, the pen, and the place in the replay.
pub data State { saved_puzzle: Text?, cursor: Text?, chosen: Text }

pub fn state_of(tab: BrowserTab) -> State {
  State {
    saved_puzzle: tab.stored(:local, "puzzle"),
    cursor: cursor_of(tab),
    chosen: text_of(tab, "[role=tab][aria-selected=true], [aria-pressed=true], .kicker"),
  }
}
