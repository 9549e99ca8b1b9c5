import test_tabs { BrowserTab, css, open_tab }

// Starts a new puzzle, and types the clues as a person would.
pub fn typed(clues: Str) -> BrowserTab {
  tab = open_tab("/")
  tab.click("New puzzle")
  for char in clues.chars {
    tab.press(if char == '.' { "space" } else { "{char}" })
  }

  tab
}

pub fn click_square(tab: BrowserTab, name: Str) { tab.click(css("[data-square={name}]")) }

pub fn enter(tab: BrowserTab, name: Str, digit: Int) {
  tab.click("My entries")
  click_square(tab, name)
  tab.click("Write {digit}")
}

// Goes the other way round while there's a toast, since a test tab can't get past one to the top.
pub fn tab_to(tab: BrowserTab, target: Str) {
  key = if tab.count(css(".toast")) == 0 { "tab" } else { "shift+tab" }
  for _ in 0..40 {
    if tab.is_focused(target) { return }
    tab.press(key)
  }

  panic("the Tab key never got to {target}")
}

// The digits on the grid in reading order, with a dot for a square that has none.
pub fn digits_shown(tab: BrowserTab) -> Text {
  all_names().map(name => tab.texts(css("[data-square={name}] .digit")).first() else ".").join("")
}

// The names of the squares that match the rest of a selector, such as ".cursor".
pub fn squares_with(tab: BrowserTab, selector: Str) -> Text {
  all_names().filter(name => tab.count(css("[data-square={name}]{selector}")) > 0).join(" ")
}

pub fn all_names() -> List<Text> {
  List.filled_by(81, i => "{"ABCDEFGHI"[i % 9..i % 9 + 1]}{i / 9 + 1}")
}

pub fn text_of(tab: BrowserTab, selector: Str) -> Text { tab.texts(css(selector)).join(" | ") }
