import test_tabs { BrowserTab, css, open_tab }
import ../page_helpers {
  chosen_tab, digits_shown, enter, modes, press_all, state_of, tab_to, text_of, typed,
}
import ../rules/puzzles

with test_tabs

test "no key reaches the puzzle or the replay while a menu or a dialog is open" {
  set_time_limit(120s)
  tab = open_tab("/#{puzzles.singles_only.clues}")
  enter(tab, "A1", 1)
  tab.click(each(modes))
  before = state_of(tab)
  tab.click(each("Open", "Help"))
  shortcuts = (moving + typing + replaying).map(command => command.keys.replace("mod", "ctrl"))
  for key in shortcuts + ["5", "0", ".", "space"] {
    tab.press(key)
    expect (key, state_of(tab)) == (key, before)
  }
}

test "Backspace in the Open menu doesn't erase a clue" {
  tab = typed("123")
  tab.click("Open")
  press_all(tab, ["g", "backspace"])
  expect digits_shown(tab).starts_with("123.")
  press_all(tab, ["escape", "4"])
  expect digits_shown(tab).starts_with("1234.")
}

test "after a click on the tab that's already chosen, an arrow takes a step" {
  tab = open_tab("/")
  tab.click("Whole puzzle")
  tab.press("right")
  expect chosen_tab(tab) == "Whole puzzle"
  expect text_of(tab, ".kicker").starts_with("Step 2 of 37")
}

test "the keys do the same after a click on a tab, whichever tab was chosen before" {
  set_time_limit(120s)
  mode = each(modes)
  key = each("left", "right", "home", "end", "space", "enter")
  outcomes = modes.map(before => {
    tab = open_tab("/", browser: before)
    for target in [before, mode] { tab.click(target) }
    tab.press(key)
    expect chosen_tab(tab) == mode
    state_of(tab)
  })

  expect outcomes == [outcomes[0], outcomes[0], outcomes[0]]
}

test "the arrows go on moving between tabs that were reached by keyboard" {
  tab = open_tab("/")
  if each(false, true) { tab.click("Whole puzzle") }
  tab_to(tab, "Whole puzzle")
  tab.press("left")
  expect chosen_tab(tab) == "One square"
  tab.press("left")
  expect chosen_tab(tab) == "Type it in" and tab.is_focused("Type it in")
}

test "an arrow on the tabs changes the tab, and doesn't also take a step" {
  tab = open_tab("/")
  tab.press_in("Whole puzzle", "left")
  expect text_of(tab, "h2") == "Which square are you stuck on?"
  tab.press("right")
  expect text_of(tab, ".kicker") == "Step 1 of 37 · Pointing"
}
