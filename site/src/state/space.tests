// What Space does, wherever the focus is.
import random
import test_tabs { BrowserTab, css, open_tab }
import ../page_helpers {
  State, all_names, chosen_tab, cursor_of, digits_shown, first_row, has_menu_or_dialog,
  open_example, press_all, state_of, tab_to, text_of, type_clues, typed,
}
import ../rules/helpers { at }
import ../rules/puzzles

with test_tabs

const gentle = puzzles.singles_only.clues
const panel = "[role=tabpanel]"
const all_buttons = "button:not(.square)"

// Those that the Tab key can reach.
const tab_stops = "button:enabled:not(.square, [aria-selected=false], .toast + .toast *)"

// The window is made wide enough to have an empty margin on every side but the top.
fn click_margin(tab: BrowserTab, x: F64 = 100.0, y: F64 = 500.0) {
  tab.resize(1920, 1000)
  tab.point_at(css("html"), x, y)
  tab.pointer_down()
  tab.pointer_up()
}

fn return_by_alt_tab(tab: BrowserTab) {
  for key in ["alt", "tab"] { tab.key_down(key) }
  for key in ["alt", "tab"] { tab.key_up(key) }
}

// All that pressing a button can change, which includes what's shown over the page.
fn outcome_of(tab: BrowserTab) -> (State, Text) {
  (state_of(tab), text_of(tab, ".toast, [role=menu], dialog h2"))
}

// The state that skipping a blank should lead to. The cursor stays in the last square.
fn after_a_skip(state: State) -> State {
  square = at(state.cursor else panic("there's a cursor"))
  State { ..state, cursor: all_names()[min(square + 1, 80)] }
}

// `after` is what led up to it, which a failure then shows.
fn expect_space_to_skip(tab: BrowserTab, after: Str) {
  (state, popups) = outcome_of(tab)
  tab.press("space")
  expect (after, outcome_of(tab)) == (after, (after_a_skip(state), popups))
}

test "Space skips a blank after a click, and doesn't press what was clicked" {
  rows: List<(Text, Text)> = [
    ("Erase", "12.4."),
    ("Undo", "12.4."),
    ("Write 5", "1235.4."),
    ("Skip", "123..4."),
    ("Copy link", "123.4."),
    ("Type it in", "123.4."),
  ]

  (button, row) = each(rows)
  tab = typed("123")
  tab.click(button)
  press_all(tab, ["space", "4"])
  expect digits_shown(tab)[..row.size] == row
}

// It has a toast, a wrong entry, and a change for each of Undo and Redo.
fn with_every_button() -> BrowserTab {
  tab = typed("1")
  tab.visit("/#{gentle}")
  press_all(tab, ["2", "right", "9", "ctrl+z"])
  tab
}

test "whichever button is clicked, Space then skips a blank and does nothing else" {
  set_time_limit(120s)
  tab = with_every_button()
  labels = tab.texts(css(all_buttons))
  label = each(labels)
  tab.click(css(all_buttons, text: label))
  if has_menu_or_dialog(tab) { tab.press("escape") }
  if chosen_tab(tab) != "Type it in" { tab.click("Type it in") }
  expect_space_to_skip(tab, after: label)
  expect not has_menu_or_dialog(tab)
}

test "Space skips a blank after a click that closes a menu or a dialog, or on a disabled button" {
  set_time_limit(120s)
  routes: List<List<Text>> = [
    ["Help", "Close"],
    ["Open", "Open"],
    ["Open", "Paste a puzzle…", "Cancel"],
    ["Open", "1 clue, 0 entries"],
    ["Redo", "Redo"],
  ]

  route = each(routes)
  tab = with_every_button()
  for i, target in route {
    // An open menu has a backdrop over its button, so a second click is just in the same place.
    if i == 0 or target != route[i - 1] { tab.point_at(target, 8.0, 8.0) }
    tab.pointer_down()
    tab.pointer_up()
  }

  expect_space_to_skip(tab, after: route.join(", "))
  expect not has_menu_or_dialog(tab)
}

test "Space skips a blank after a click in any margin, or on the title" {
  set_time_limit(120s)
  tab = typed("123")
  match each("left", "right", "bottom", "title") {
    "left" => click_margin(tab)
    "right" => click_margin(tab, x: 1820.0)
    "bottom" => click_margin(tab, x: 960.0, y: 950.0)
    else => tab.click(css("h1"))
  }

  press_all(tab, ["space", "4"])
  expect first_row(tab) == "123.4...."
}

test "a whole puzzle can be copied after a click in the margin, or a reload" {
  set_time_limit(120s)
  tab = typed("")
  if each(false, true) { tab.reload() } else { click_margin(tab) }
  type_clues(tab, gentle)
  expect first_row(tab) == "..25.46.." and digits_shown(tab) == gentle
  expect text_of(tab, ".finding strong") == "This puzzle has one solution"
}

test "Space skips a blank after a reload with the pen for entries too" {
  tab = open_tab("/")
  open_example(tab, "Gentle: singles only")
  tab.reload()
  press_all(tab, ["space", "9"])
  expect first_row(tab) == ".925.46.." and tab.is_visible("B1, your entry 9")
  expect text_of(tab, ".finding p") == "It has 34 clues, and your entry is right."
}

test "Space presses a button that was reached by keyboard, even one that was just clicked" {
  tab = typed("123")
  was_clicked = each(false, true)
  if was_clicked {
    tab.click("Erase")
    tab.press("shift+tab")
  }

  tab_to(tab, "Erase")
  tab.press("space")
  expect digits_shown(tab).starts_with(if was_clicked { "1.." } else { "12." })
  expect tab.is_focused("Erase")
}

test "Space presses a button that a screen reader went to from the grid, with no Tab" {
  tab = typed("123")
  tab.press_in("Erase", "space")
  expect digits_shown(tab).starts_with("12.") and tab.is_focused("Erase")
}

test "Space presses a button that was reached from the browser's own bars, after a click on another" {
  tab = typed("123")
  tab.click("Skip")
  tab.press_in("Help", "space")
  expect tab.count(css("dialog.help")) == 1 and cursor_of(tab) == "E1"
}

test "Space presses a button that the Tab key reached, until a click in the margin" {
  set_time_limit(120s)
  tab = typed("123")
  tab_to(tab, "Erase")
  is_clicked = each(false, true)
  if is_clicked { click_margin(tab) }
  press_all(tab, ["space", "4"])
  expect first_row(tab) == if is_clicked { "123.4...." } else { "124......" }
}

test "Space skips a blank once the button that it pressed has turned off" {
  tab = typed("123")
  tab.press("ctrl+z")
  tab_to(tab, "Redo")
  tab.press("space")
  expect first_row(tab) == "123......" and tab.is_disabled("Redo")
  expect cursor_of(tab) == "D1"
  press_all(tab, ["space", "4"])
  expect first_row(tab) == "123.4...."
}

test "Space skips a blank when the Tab key has only reached the panel" {
  tab = typed("123")
  tab.press("tab")
  expect tab.is_focused(css(panel))
  press_all(tab, ["space", "4"])
  expect first_row(tab) == "123.4...."
}

test "after a reload, Space opens Help if the Tab key reached it, and skips nothing" {
  tab = typed("123")
  tab.reload()
  tab_to(tab, "Help")
  tab.press("space")
  expect tab.count(css("dialog.help")) == 1 and cursor_of(tab) == "A1"
}

test "Space is typed in the box for a pasted puzzle, and skips nothing" {
  tab = typed("123")
  for target in ["Open", "Paste a puzzle…"] { tab.click(target) }
  press_all(tab, ["1", "space", "2"])
  expect tab.value("Its 81 squares") == "1 2" and cursor_of(tab) == "D1"
}

test "in a replay, Space does nothing after a click in the margin, and presses a clicked button" {
  set_time_limit(120s)
  tab = open_tab("/")
  click_margin(tab)
  tab.press("space")
  expect text_of(tab, ".kicker").starts_with("Step 1 of 37")
  tab.click("Next")
  tab.press("space")
  expect text_of(tab, ".kicker").starts_with("Step 3 of 37")
}

test "a Tab inside a dialog doesn't make Space press the button that was clicked to open it" {
  tab = typed("123")
  for target in ["Open", "Paste a puzzle…"] { tab.click(target) }
  tab_to(tab, "Cancel")
  press_all(tab, ["space", "space", "4"])
  expect first_row(tab) == "123.4...."
}

test "coming back by Alt+Tab, with Alt let go first, doesn't make Space press a clicked button" {
  tab = typed("123")
  tab.click("Erase")
  return_by_alt_tab(tab)
  press_all(tab, ["space", "4"])
  expect first_row(tab) == "12.4....."
}

test "Space skips a blank after the click that closes a dialog which was opened by keyboard" {
  tab = typed("123")
  tab_to(tab, "Help")
  tab.press("space")
  tab.click("Close")
  press_all(tab, ["space", "4"])
  expect first_row(tab) == "123.4...."
}

// Each of Undo and Redo has one change, so they can turn themselves off.
fn with_undo_and_redo() -> BrowserTab {
  tab = typed("")
  tab.reload()
  press_all(tab, ["1", "2", "ctrl+z"])
  tab
}

test "on each button or tab that the Tab key reaches, Space does just what Enter does" {
  set_time_limit(120s)
  first = with_undo_and_redo()
  labels = first.texts(css(tab_stops))
  first.close()
  label = each(labels)
  outcomes = ["space", "enter"].map(key => {
    tab = with_undo_and_redo()
    tab_to(tab, css(tab_stops, text: label))
    tab.press(key)
    (label, outcome_of(tab))
  })

  expect outcomes[0] == outcomes[1]
}

// Whichever way a menu or a dialog is left, the focus goes back to the button that opened it.
test "after a menu or a dialog, Space skips a blank unless it was all done by keyboard" {
  set_time_limit(120s)
  routes: List<List<Text>> = [
    ["Help"],
    ["Help", "Close"],
    ["Open"],
    ["Open", "Paste a puzzle…"],
    ["Open", "Paste a puzzle…", "Cancel"],
  ]

  route = each(routes)
  tab = typed("123")
  var has_clicked = false
  for target in route {
    if each(false, true) {
      tab.click(target)
      has_clicked = true
    } else {
      if tab.count(css("[role=menu]")) > 0 { tab.press("home") } else { tab_to(tab, target) }
      tab.press("space")
    }
  }

  if has_menu_or_dialog(tab) { tab.press("escape") }
  if each(false, true) { return_by_alt_tab(tab) }
  expect tab.is_focused(route[0]) and cursor_of(tab) == "D1"
  tab.press("space")
  expect (cursor_of(tab), has_menu_or_dialog(tab))
    == if has_clicked { (some("E1"), false) } else { (some("D1"), true) }
}

test "Space opens a menu again once Shift+Tab has gone back from it to its button" {
  tab = typed("123")
  tab.click("Open")
  tab.press("shift+tab")
  expect tab.is_focused("Open") and not has_menu_or_dialog(tab)
  tab.press("space")
  expect has_menu_or_dialog(tab) and cursor_of(tab) == "D1"
}

// What a person might do before pressing Space.
type Step = press(key: Text) | tab_to(target: Text) | click(target: Text) | click_margin | reload

fn draw_step(tab: BrowserTab, edit rng: random.Rng) -> Step {
  labels = tab.texts(css(tab_stops))
  button = css(tab_stops, text: labels[rng.below(labels.size)])
  steps: List<Step> = [
    :press(["7", "ctrl+z", "left"][rng.below(3)]),
    :press(["space", "enter"][rng.below(2)]),
    :tab_to(button),
    :tab_to(css([panel, ".cursor"][rng.below(2)])),
    :click(button),
    :click(css(["h1", ".tools + p", "[data-square=E5]"][rng.below(3)])),
    :click_margin,
    :reload,
  ]

  steps[rng.below(steps.size)]
}

// These keep to what the simulated browser can do, since Chromium is too slow for so many.
fn take_step(tab: BrowserTab, step: Step) {
  match step {
    :press(key) => tab.press(key)
    :tab_to(target) => {
      if tab.count(css(":focus:not(:disabled)")) == 0 { tab.focus(css(panel)) }
      tab.press("tab")
      tab_to(tab, target)
    }
    :click(target) => tab.click(target)
    :click_margin => tab.paste(css("h1"), "")  // This too just leaves the focus on nothing.
    :reload => tab.reload()
  }
}

test "whatever was done before, Space only skips a blank, unless the Tab key reached a button" {
  set_time_limit(120s)
  var rng = random.new(each(0..16))
  tab = with_undo_and_redo()
  for round in 0..20 {
    var steps: List<Step> = [], has_tabbed = false
    for _ in 0..=rng.below(4) {
      step = draw_step(tab, edit rng)
      take_step(tab, step)
      steps.push(step)
      if step is not :press(_) { has_tabbed = step is :tab_to(_) }
      if has_menu_or_dialog(tab) { tab.press("escape") }
      if not tab.is_visible("Skip") { tab.click("Type it in") }
    }

    // Where Space would press a button, a digit first takes the focus back to the grid.
    if has_tabbed and tab.count(css("{tab_stops}:focus")) > 0 { tab.press("7") }
    if round % 2 == 1 { return_by_alt_tab(tab) }
    expect_space_to_skip(tab, after: "{steps}")
  }
}
