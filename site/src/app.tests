import test_tabs { css, open_tab }

with test_tabs

test "a first visit shows a half-done puzzle, with its clues and entries told apart" {
  tab = open_tab("/")
  expect tab.count(css(".board .clue")) == 28 and tab.count(css(".board .entry")) == 19
  expect tab.is_visible("A1, clue 4") and tab.is_visible("E1, your entry 6")
}
