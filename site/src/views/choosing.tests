import test_tabs { open_tab, wait }
import ../page_helpers { click_square, squares_with, text_of, typed }
import ../rules/puzzles

with test_tabs

test "each empty square says how far off it is, and gives no digit away" {
  tab = open_tab("/")
  tab.click("Go to the end")
  tab.click("One square")
  expect text_of(tab, ".nearest button")
    == "E5 · 2 steps | F4 · 3 steps | H5 · 3 steps | H7 · 6 steps | H1 · 7 steps"
  expect tab.is_visible("H5, 3 steps") and squares_with(tab, " .deduced") == ""
}

// The whole replay fills F4 between E5 and H5.
test "a square's replay has only the steps behind it" {
  tab = open_tab("/")
  click_square(tab, "H5")
  expect text_of(tab, "h2") == "H5 needs 3 steps"
  expect text_of(tab, ".argument")
    == "The whole replay has 37. This one fills in 1 other square. Press Next to begin."
  tab.press("end")
  expect text_of(tab, "h2") == "That's why H5 is 1"
  expect text_of(tab, ".recap span") == "Cross out 4 in D2 and E2 | E5 is 4 | H5 is 1"
  expect squares_with(tab, " .deduced") == "E5 H5"
}

test "a trimmed step says where it came in the whole replay" {
  tab = open_tab("/")
  click_square(tab, "H7")
  tab.type("Step", "5")
  expect text_of(tab, ".kicker") == "Step 5 of 6 · Naked pair"
  expect text_of(tab, ".ladder p").starts_with("At step 6 of the whole replay,")
}

test "each replay keeps its own place, and a new square starts from the beginning" {
  tab = open_tab("/")
  tab.type("Step", "20")
  click_square(tab, "H7")
  tab.type("Step", "6")
  click_square(tab, "H7")
  expect text_of(tab, "h2") == "H7 is 8"
  tab.click("Play")
  click_square(tab, "E5")
  wait(1m)
  expect text_of(tab, "h2") == "E5 needs 2 steps"
  tab.click("Whole puzzle")
  expect text_of(tab, ".kicker").starts_with("Step 20 of 37 ")
}

test "a clue or an entry can't be chosen" {
  tab = open_tab("/")
  click_square(tab, each("A1", "E1"))
  expect text_of(tab, ".kicker") == "Step 1 of 37 · Pointing"
}

test "a square can be chosen with the keyboard" {
  tab = open_tab("/")
  for key in ["c", "left", "left", "enter"] { tab.press(key) }
  expect text_of(tab, "h2") == "H1 needs 7 steps"
}

test "a square that the techniques never reach gets no answer" {
  tab = typed(puzzles.too_hard.clues)
  tab.click("Explain one square")
  expect squares_with(tab, " .beyond").words().list().size == 35
  click_square(tab, squares_with(tab, " .beyond")[..2])
  expect text_of(tab, "h2").ends_with(" is out of reach") and squares_with(tab, " .deduced") == ""
}

test "filling in the chosen square by hand drops the choice" {
  tab = open_tab("/")
  click_square(tab, "E5")
  tab.click("Type it in")
  tab.click("My entries")
  tab.press("4")
  tab.click("One square")
  expect text_of(tab, "h2") == "Which square are you stuck on?" and tab.is_visible("H5, 1 step")
}
