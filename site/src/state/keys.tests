import test_tabs { BrowserTab, css, open_tab }
import ../page_helpers { enter, text_of, typed }
import ../rules/puzzles

with test_tabs

// The puzzle, the cursor and the place in the replay.
fn state_of(tab: BrowserTab) -> Text {
  cursor = if tab.count(css(".cursor")) == 0 { none } else { tab.attribute(css(".cursor"), "id") }
  "{tab.stored(:local, "puzzle") else ""} {cursor else ""} {text_of(tab, ".kicker")}"
}

test "no key reaches the puzzle or the replay while a menu or a dialog is open" {
  set_time_limit(120s)
  tab = open_tab("/#{puzzles.singles_only.clues}")
  enter(tab, "A1", 1)
  tab.click(each("Type it in", "One square", "Whole puzzle"))
  before = state_of(tab)
  tab.click(each("Open", "Help"))
  shortcuts = (moving + typing + replaying).map(command => command.keys.replace("mod", "ctrl"))
  for key in shortcuts + ["5", "0", "."] {
    tab.press(key)
    expect (key, state_of(tab)) == (key, before)
  }
}
