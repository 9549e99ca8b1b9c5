import test_tabs { open_tab }
import ../page_helpers { digits_shown, enter, modes, press_all, state_of, typed }
import ../rules/puzzles

with test_tabs

test "no key reaches the puzzle or the replay while a menu or a dialog is open" {
  set_time_limit(120s)
  tab = open_tab("/#{puzzles.singles_only.clues}")
  enter(tab, "A1", 1)
  tab.click(each(modes))
  before = state_of(tab)
  tab.click(each("Open", "Help"))
  shortcuts = (moving + typing + replaying).map(command => command.keys.replace("mod", "ctrl"))
  for key in shortcuts + ["5", "0", ".", "space"] {
    tab.press(key)
    expect (key, state_of(tab)) == (key, before)
  }
}

test "Backspace in the Open menu doesn't erase a clue" {
  tab = typed("123")
  tab.click("Open")
  press_all(tab, ["g", "backspace"])
  expect digits_shown(tab).starts_with("123.")
  press_all(tab, ["escape", "4"])
  expect digits_shown(tab).starts_with("1234.")
}
