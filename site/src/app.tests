import test_tabs { css, open_tab }
import ./page_helpers { chosen_tab, click_square, cursor_of, modes, paste_puzzle, text_of }
import ./rules/puzzles

with test_tabs

test "a first visit shows a half-done puzzle, with its clues and entries told apart" {
  tab = open_tab("/")
  expect tab.count(css(".board .clue")) == 28 and tab.count(css(".board .entry")) == 19
  expect tab.is_visible("A1, clue 4") and tab.is_visible("E1, your entry 6")
}

test "README.md's first example explains H5 in three steps" {
  tab = open_tab("/")
  tab.click("One square")
  click_square(tab, "H5")
  expect text_of(tab, "h2") == "H5 needs 3 steps"
  for step in ["Cross out 4 in D2 and E2", "E5 is 4", "H5 is 1"] {
    tab.click("Next")
    expect text_of(tab, "h2") == step
  }
}

const readme_puzzle = """
  +2 . 2  5 . 4  6 . .
   . 4 6  . . .  . 1 .
   . 8 .  . 1 3  2 4 .
   4 . 7  . 9 .  . . .
   8 . .  4 . 6  . . 1
   . . .  . 3 .  9 . 4
   . 2 3  7 4 .  . 9 .
   . 7 .  . . .  1 5 .
   . . 8  3 . 9  4 . .
  """

test "README.md's puzzle can be pasted, and its wrong entry corrected" {
  tab = open_tab("/")
  paste_puzzle(tab, readme_puzzle)
  expect text_of(tab, ".finding strong") == "Your entry in A1 is wrong"
  tab.click("Correct it")
  expect text_of(tab, ".corrected") == "Corrected A1 from 2 to 1."
}

test "the help lists the techniques in order, and its keys don't move the replay" {
  tab = open_tab("/")
  tab.click("Help")
  expect tab.texts(css("dialog li b")).first_items(3)
    == ["Naked single.", "Hidden single.", "Pointing."]
  tab.press("right")
  tab.click("Close")
  expect tab.texts(css(".kicker")) == ["Step 1 of 37 · Pointing"]
}

test "every screen fits a phone" {
  tab = open_tab("/")
  tab.resize(360, 740)
  for mode in modes {
    tab.click(mode)
    expect not tab.overflows_horizontally(css("html"))
  }
}

test "clicking about at random never breaks the page" {
  set_time_limit(120s)
  tab = open_tab("/")
  tab.click(each(modes))
  tab.run_random_steps(150)
}

test "saved text that isn't a puzzle gives the example" {
  tab = open_tab("/")
  tab.store(:local, "puzzle", each("\"123\"", "nonsense"))
  tab.reload()
  expect tab.count(css(".board .clue")) == 28
}

test "clues that couldn't be checked get no replay and no legend, but a way back to them" {
  set_time_limit(120s)
  tab = open_tab("/#{puzzles.unsettled}")
  notice = "These clues couldn't be checked | "
    + "The search for a solution took too long. A clue is probably missing or mistyped."
  expect text_of(tab, ".finding > *") == notice and not tab.is_visible("Replay it all")
  tab.click("Whole puzzle")
  expect text_of(tab, ".finding > *") == notice and tab.count(css(".legend")) == 0
  tab.click("Go back to the clues")
  tab.press("right")
  expect chosen_tab(tab) == "Type it in"
  expect cursor_of(tab) == "B1"
}
