// What Space does, wherever the focus is.
import test_tabs { BrowserTab, css, open_tab }
import ../page_helpers { digits_shown, squares_with, tab_to, text_of, typed }
import ../rules/puzzles

with test_tabs

const gentle = puzzles.singles_only.clues

fn press_all(tab: BrowserTab, keys: [Text]) {
  for key in keys { tab.press(key) }
}

fn first_row(tab: BrowserTab) -> Text { digits_shown(tab)[..9] }

// The window is made wide enough to have an empty margin on every side but the top.
fn click_margin(tab: BrowserTab, x: F64 = 100.0, y: F64 = 500.0) {
  tab.resize(1920, 1000)
  tab.point_at(css("html"), x, y)
  tab.pointer_down()
  tab.pointer_up()
}

test "Space skips a blank after a click in any margin, or on the title" {
  set_time_limit(120s)
  tab = typed("123")
  match each("left", "right", "bottom", "title") {
    "left" => click_margin(tab)
    "right" => click_margin(tab, x: 1820.0)
    "bottom" => click_margin(tab, x: 960.0, y: 950.0)
    else => tab.click(css("h1"))
  }

  press_all(tab, ["space", "4"])
  expect first_row(tab) == "123.4...."
}

test "a whole puzzle can be copied after a click in the margin, or a reload" {
  set_time_limit(120s)
  tab = typed("")
  if each(false, true) { tab.reload() } else { click_margin(tab) }
  for char in gentle.chars {
    tab.press(if char == '.' { "space" } else { "{char}" })
  }

  expect first_row(tab) == "..25.46.." and digits_shown(tab) == gentle
  expect text_of(tab, ".finding strong") == "This puzzle has one solution"
}

test "Space skips a blank after a reload with the pen for entries too" {
  tab = open_tab("/")
  for target in ["Open", "Gentle: singles only"] { tab.click(target) }
  tab.reload()
  press_all(tab, ["space", "9"])
  expect first_row(tab) == ".925.46.." and tab.is_visible("B1, your entry 9")
  expect text_of(tab, ".finding p") == "It has 34 clues, and your entry is right."
}

test "Space presses a button that the Tab key reached, until a click in the margin" {
  set_time_limit(120s)
  tab = typed("123")
  tab_to(tab, "Erase")
  is_clicked = each(false, true)
  if is_clicked { click_margin(tab) }
  press_all(tab, ["space", "4"])
  expect first_row(tab) == if is_clicked { "123.4...." } else { "124......" }
}

test "Space skips a blank once the button that it pressed has turned off" {
  tab = typed("123")
  tab.press("ctrl+z")
  tab_to(tab, "Redo")
  tab.press("space")
  expect first_row(tab) == "123......" and tab.is_disabled("Redo")
  expect squares_with(tab, ".cursor") == "D1"
  press_all(tab, ["space", "4"])
  expect first_row(tab) == "123.4...."
}

test "Space skips a blank when the Tab key has only reached the panel" {
  tab = typed("123")
  tab.press("tab")
  expect tab.is_focused(css("[role=tabpanel]"))
  press_all(tab, ["space", "4"])
  expect first_row(tab) == "123.4...."
}

test "after a reload, Space opens Help if the Tab key reached it, and skips nothing" {
  tab = typed("123")
  tab.reload()
  tab_to(tab, "Help")
  tab.press("space")
  expect tab.count(css("dialog.help")) == 1 and squares_with(tab, ".cursor") == "A1"
}

test "Space is typed in the box for a pasted puzzle, and skips nothing" {
  tab = typed("123")
  for target in ["Open", "Paste a puzzle…"] { tab.click(target) }
  press_all(tab, ["1", "space", "2"])
  expect tab.value("Its 81 squares") == "1 2" and squares_with(tab, ".cursor") == "D1"
}

test "in a replay, Space does nothing after a click in the margin, and presses a clicked button" {
  set_time_limit(120s)
  tab = open_tab("/")
  click_margin(tab)
  tab.press("space")
  expect text_of(tab, ".kicker").starts_with("Step 1 of 37")
  tab.click("Next")
  tab.press("space")
  expect text_of(tab, ".kicker").starts_with("Step 3 of 37")
}
