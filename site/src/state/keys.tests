import test_tabs { BrowserTab, css, open_tab }
import ../page_helpers {
  all_names, chosen_tab, cursor_of, digits_shown, enter, has_menu_or_dialog, modes, press_all,
  state_of, tab_to, text_of, typed,
}
import ../rules/helpers { at }
import ../rules/puzzles

with test_tabs

const buttons = "button:not(.square)"

test "no key reaches the puzzle or the replay while a menu or a dialog is open" {
  set_time_limit(120s)
  tab = open_tab("/#{puzzles.singles_only.clues}")
  enter(tab, "A1", 1)
  tab.click(each(modes))
  before = state_of(tab)
  tab.click(each("Open", "Help"))
  shortcuts = (moving + typing + replaying).map(command => command.keys.replace("mod", "ctrl"))
  for key in shortcuts + ["5", "0", ".", "space"] {
    tab.press(key)
    expect (key, state_of(tab)) == (key, before)
  }
}

test "Space skips a blank after a click, and doesn't press what was clicked" {
  rows: List<(Text, Text)> = [
    ("Erase", "12.4."),
    ("Undo", "12.4."),
    ("Write 5", "1235.4."),
    ("Skip", "123..4."),
    ("Copy link", "123.4."),
    ("Type it in", "123.4."),
  ]

  (button, row) = each(rows)
  tab = typed("123")
  tab.click(button)
  press_all(tab, ["space", "4"])
  expect digits_shown(tab)[..row.size] == row
}

test "after a click on the tab that's already chosen, an arrow takes a step" {
  tab = open_tab("/")
  tab.click("Whole puzzle")
  tab.press("right")
  expect chosen_tab(tab) == "Whole puzzle"
  expect text_of(tab, ".kicker").starts_with("Step 2 of 37")
}

// It has a toast, a wrong entry, and a change for each of Undo and Redo.
fn with_every_button() -> BrowserTab {
  tab = typed("1")
  tab.visit("/#{puzzles.singles_only.clues}")
  press_all(tab, ["2", "right", "9", "ctrl+z"])
  tab
}

fn expect_space_to_skip(tab: BrowserTab, after: Str) {
  puzzle = tab.stored(:local, "puzzle")
  square = at(cursor_of(tab) else panic("there's a cursor"))
  tab.press("space")
  expect (after, cursor_of(tab)) == (after, all_names()[square + 1])
  expect tab.stored(:local, "puzzle") == puzzle and not has_menu_or_dialog(tab)
}

test "whichever button is clicked, Space then skips a blank and does nothing else" {
  set_time_limit(120s)
  tab = with_every_button()
  labels = tab.texts(css(buttons))
  label = each(labels)
  tab.click(css(buttons, text: label))
  if has_menu_or_dialog(tab) { tab.press("escape") }
  if chosen_tab(tab) != "Type it in" { tab.click("Type it in") }
  expect_space_to_skip(tab, after: label)
}

test "so it does after the click that closes a menu or a dialog, or one on a disabled button" {
  set_time_limit(120s)
  routes: List<List<Text>> = [
    ["Help", "Close"],
    ["Open", "Open"],
    ["Open", "Paste a puzzle…", "Cancel"],
    ["Open", "1 clue, 0 entries"],
    ["Redo", "Redo"],
  ]

  route = each(routes)
  tab = with_every_button()
  for i, target in route {
    // An open menu has a backdrop over its button, so a second click is just in the same place.
    if i == 0 or target != route[i - 1] { tab.point_at(target, 8.0, 8.0) }
    tab.pointer_down()
    tab.pointer_up()
  }

  expect_space_to_skip(tab, after: route.join(", "))
}

test "the keys do the same after a click on a tab, whichever tab was chosen before" {
  set_time_limit(120s)
  mode = each(modes)
  key = each("left", "right", "home", "end", "space", "enter")
  outcomes = modes.map(before => {
    tab = open_tab("/", browser: before)
    for target in [before, mode] { tab.click(target) }
    tab.press(key)
    expect chosen_tab(tab) == mode
    state_of(tab)
  })

  expect outcomes == [outcomes[0], outcomes[0], outcomes[0]]
}

test "Space presses a button that was reached by keyboard, even one that was just clicked" {
  tab = typed("123")
  was_clicked = each(false, true)
  if was_clicked {
    tab.click("Erase")
    tab.press("shift+tab")
  }

  tab_to(tab, "Erase")
  tab.press("space")
  expect digits_shown(tab).starts_with(if was_clicked { "1.." } else { "12." })
  expect tab.is_focused("Erase")
}

test "so it does if a screen reader goes there from the grid, with no Tab" {
  tab = typed("123")
  tab.press_in("Erase", "space")
  expect digits_shown(tab).starts_with("12.") and tab.is_focused("Erase")
}

test "or if the focus comes from the browser's own bars, after a click on another button" {
  tab = typed("123")
  tab.click("Skip")
  tab.press_in("Help", "space")
  expect tab.count(css("dialog.help")) == 1 and cursor_of(tab) == "E1"
}

test "the arrows go on moving between tabs that were reached by keyboard" {
  tab = open_tab("/")
  if each(false, true) { tab.click("Whole puzzle") }
  tab_to(tab, "Whole puzzle")
  tab.press("left")
  expect chosen_tab(tab) == "One square"
  tab.press("left")
  expect chosen_tab(tab) == "Type it in" and tab.is_focused("Type it in")
}
