import test_tabs { open_tab }
import ../page_helpers {
  click_square, cursor_of, digits_shown, enter, press_all, squares_with, text_of, typed,
}
import ../rules/puzzles

with test_tabs

const easy = puzzles.singles_only

test "clues are typed straight through, and are still there after a reload" {
  tab = typed(easy.clues)
  expect text_of(tab, ".finding strong") == "This puzzle has one solution"
  expect text_of(tab, ".finding p").starts_with("It has 34 clues.")
  tab.reload()
  expect digits_shown(tab) == easy.clues
}

test "the arrows move the cursor, and wrap round" {
  tab = typed("")
  press_all(tab, ["left", "down", "down", "up"])
  expect cursor_of(tab) == "I2" and tab.is_focused("I2")
}

test "a zero blanks a square, and Space leaves it alone" {
  tab = typed("123")
  click_square(tab, "A1")
  press_all(tab, ["space", "0", "ctrl+5"])
  expect digits_shown(tab).starts_with("1.3.")
}

test "clues that clash are marked" {
  tab = typed("5.3.5")
  expect squares_with(tab, "[data-light=wrong]") == "A1 E1"
  expect text_of(tab, ".finding p") == "A1 and E1 repeat a digit in a row, a column or a box."
}

test "a mistyped clue or a missing one is reported" {
  tab = typed("9{easy.clues[1..]}")
  expect text_of(tab, ".finding strong") == "These clues have no solution"
  expect text_of(typed(easy.clues[..54]), ".finding strong")
    == "These clues have more than one solution"
}

test "a wrong entry is marked until it's mended" {
  tab = typed(easy.clues)
  enter(tab, "A1", 3)
  enter(tab, "B1", 9)
  expect squares_with(tab, "[data-light=wrong]") == "A1"
  expect text_of(tab, ".finding strong") == "Your entry in A1 is wrong"
  enter(tab, "A1", 1)
  expect squares_with(tab, "[data-light=wrong]") == ""
  expect text_of(tab, ".finding p") == "It has 34 clues, and your 2 entries are right."
}

test "an entry can't replace or erase a clue" {
  tab = typed("5")
  enter(tab, "A1", 3)
  expect tab.is_visible("A1 is a clue. Switch to Clues to change it.")
  tab.click("Erase")
  expect tab.is_visible("A1, clue 5")
}

test "someone who comes back to a finished set of clues is typing entries" {
  tab = typed(easy.clues)
  tab.reload()
  tab.press("1")
  expect tab.is_visible("A1, your entry 1")
}
