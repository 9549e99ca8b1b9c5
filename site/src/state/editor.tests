// Undo, Redo and erasing.
import test_tabs { BrowserTab, css, open_tab }
import ../page_helpers {
  click_square, cursor_of, digits_shown, enter, first_row, open_example, press_all, state_of,
  text_of, typed,
}
import ../rules/helpers { at }
import ../rules/puzzles

with test_tabs

const easy = puzzles.singles_only

type Change = write | erase | new_puzzle | example

fn make(tab: BrowserTab, change: Change) {
  match change {
    :write => tab.click("Write 7")
    :erase => tab.click("Erase")
    :new_puzzle => tab.click("New puzzle")
    :example => {
      open_example(tab, "Tricky: pairs")
      tab.click("Type it in")
    }
  }
}

test "Undo puts the puzzle, the pen and the cursor back as they were, and so does Redo" {
  set_time_limit(120s)
  tab = open_tab("/#1+9{easy.clues[2..]}")
  tab.click(each("Clues", "My entries"))
  click_square(tab, "B1")
  before = state_of(tab)
  make(tab, each(Change.all))
  after = state_of(tab)
  expect after != before
  tab.click("Undo")
  expect state_of(tab) == before
  tab.click("Redo")
  expect state_of(tab) == after
}

test "Backspace takes back the last clue, and Undo and Redo go through the changes" {
  tab = typed("12")
  tab.press("backspace")
  tab.press("3")
  expect digits_shown(tab).starts_with("13.")
  tab.press("ctrl+z")
  tab.click("Undo")
  expect digits_shown(tab).starts_with("12.")
  tab.click("Redo")
  expect digits_shown(tab).starts_with("1..")
  expect text_of(tab, ".finding p") == "A sudoku has at least 17, and this has 1 so far."
}

test "after Undo, the next digit goes where the mistake was" {
  tab = typed("1.7.")
  tab.click("Undo")
  tab.click("Write 3")
  expect digits_shown(tab).starts_with("1.3...")
}

test "starting a new puzzle by mistake can be undone" {
  tab = typed("123")
  tab.click("New puzzle")
  tab.click("New puzzle")
  tab.click("Undo")
  expect digits_shown(tab).starts_with("123.")
}

test "after a new puzzle is undone, an entry is still an entry" {
  tab = open_tab("/#{easy.clues}")
  tab.click("New puzzle")
  tab.click("Undo")
  click_square(tab, "A1")
  tab.press("3")
  expect text_of(tab, ".finding strong") == "Your entry in A1 is wrong"
}

test "after a new puzzle is undone, the next clue goes where the typing had got to" {
  tab = typed("123")
  tab.click("New puzzle")
  tab.click("Undo")
  tab.press("4")
  expect digits_shown(tab).starts_with("1234.")
}

test "two tabs share the puzzle, and one can't undo the other's typing" {
  first = typed("1")
  second = open_tab("/")
  enter(second, "C1", 3)
  expect first.is_disabled("Undo")
  first.press("2")
  expect digits_shown(second).starts_with("123.")
}

test "Backspace and Erase take back a clue that was retyped, and not the one after it" {
  tab = open_tab("/#{easy.clues}")
  tab.click("Clues")
  click_square(tab, "C1")
  tab.press("7")
  if each(false, true) { tab.click("Erase") } else { tab.press("backspace") }
  expect first_row(tab) == "...5.46.." and cursor_of(tab) == "C1"
  tab.press("2")
  expect first_row(tab) == "..25.46.."
}

test "Backspace still takes back a retyped clue after a look at Help, or copying a link" {
  tab = open_tab("/#{easy.clues}")
  tab.click("Clues")
  click_square(tab, "C1")
  tab.press("7")
  for target in each<List<Text>>(["Help", "Close"], ["Copy link"]) { tab.click(target) }
  tab.press("backspace")
  expect first_row(tab) == "...5.46.." and cursor_of(tab) == "C1"
}

test "after a click on a square, Backspace erases that square" {
  tab = open_tab("/#{easy.clues}")
  tab.click("Clues")
  click_square(tab, "C1")
  tab.press("7")
  click_square(tab, "D1")
  tab.press("backspace")
  expect first_row(tab) == "..7..46.."
}

// Row 1 has a clue, an entry and a blank after a clue, and the grid ends with three clues.
fn with_clue_pen() -> BrowserTab {
  tab = open_tab("/#12+34050067{"0".repeat(68)}189")
  tab.click("Clues")
  tab
}

fn press_erase(tab: BrowserTab, by_key: Bool) {
  if by_key { tab.press("backspace") } else { tab.click("Erase") }
}

test "erasing straight after typing a clue blanks that square, and no other" {
  set_time_limit(120s)
  tab = with_clue_pen()
  name = each("A1", "B1", "D1", "E1", "I1", "H9", "I9")
  before = digits_shown(tab)
  click_square(tab, name)
  tab.press(each("1", "0"))
  press_erase(tab, by_key: each(true, false))
  expect digits_shown(tab) == "{before[..at(name)]}.{before[at(name) + 1..]}"
  expect cursor_of(tab) == name
}

type Interruption = arrows | skip | click | pen | tabs | undo_and_redo | other_tab | reopen

fn interrupt(tab: BrowserTab, interruption: Interruption) {
  match interruption {
    :arrows => press_all(tab, ["down", "up"])
    :skip => tab.press("space")
    :click => click_square(tab, "C1")
    :pen => for pen in ["My entries", "Clues"] { tab.click(pen) }
    :tabs => for mode in ["Whole puzzle", "Type it in"] { tab.click(mode) }
    :undo_and_redo => press_all(tab, ["ctrl+z", "ctrl+shift+z"])
    :other_tab => open_tab("/#456{"0".repeat(78)}").close()
    :reopen => tab.visit("/#45{"0".repeat(79)}")
  }
}

test "once anything else has been done, erasing blanks the cursor's square" {
  set_time_limit(120s)
  tab = with_clue_pen()
  click_square(tab, "B1")
  tab.press("7")
  interrupt(tab, each(Interruption.all))
  before = digits_shown(tab)
  square = at(cursor_of(tab) else panic("there's a cursor"))
  press_erase(tab, by_key: each(true, false))
  expect digits_shown(tab) == "{before[..square]}.{before[square + 1..]}"
}

test "Delete never goes back, and a second Backspace goes back one more" {
  tab = with_clue_pen()
  press_all(tab, ["7", "delete"])
  expect digits_shown(tab).starts_with("7.34")
  press_all(tab, ["8", "backspace"])
  expect digits_shown(tab).starts_with("7.34")
  tab.press("backspace")
  expect digits_shown(tab).starts_with("..34")
}
