import test_tabs { BrowserTab, css, open_tab }
import ../page_helpers { digits_shown, enter, text_of, typed }
import ../rules/puzzles

with test_tabs

// The puzzle, the cursor and the place in the replay.
fn state_of(tab: BrowserTab) -> Text {
  cursor = if tab.count(css(".cursor")) == 0 { none } else { tab.attribute(css(".cursor"), "id") }
  "{tab.stored(:local, "puzzle") else ""} {cursor else ""} {text_of(tab, ".kicker")}"
}

test "no key reaches the puzzle or the replay while a menu or a dialog is open" {
  set_time_limit(120s)
  tab = open_tab("/#{puzzles.singles_only.clues}")
  enter(tab, "A1", 1)
  tab.click(each("Type it in", "One square", "Whole puzzle"))
  before = state_of(tab)
  tab.click(each("Open", "Help"))
  shortcuts = (moving + typing + replaying).map(command => command.keys.replace("mod", "ctrl"))
  for key in shortcuts + ["5", "0", "."] {
    tab.press(key)
    expect (key, state_of(tab)) == (key, before)
  }
}

test "Space skips a blank after a click, and doesn't press what was clicked" {
  rows: List<(Text, Text)> = [
    ("Erase", "12.4."),
    ("Undo", "12.4."),
    ("Write 5", "1235.4."),
    ("Skip", "123..4."),
    ("Copy link", "123.4."),
    ("Type it in", "123.4."),
  ]

  (button, row) = rows[each(0..rows.size)]
  tab = typed("123")
  tab.click(button)
  for key in ["space", "4"] { tab.press(key) }
  expect digits_shown(tab)[..row.size] == row
}

test "after a click on the tab that's already chosen, an arrow takes a step" {
  tab = open_tab("/")
  tab.click("Whole puzzle")
  tab.press("right")
  expect text_of(tab, "[role=tab][aria-selected=true]") == "Whole puzzle"
  expect text_of(tab, ".kicker").starts_with("Step 2 of 37")
}
