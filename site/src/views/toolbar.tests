import test_tabs { open_tab }
import ../page_helpers { digits_shown, enter, open_example, press_all, text_of, typed }
import ../rules/puzzles

with test_tabs

const easy = puzzles.singles_only

test "an example opens at its start, and the puzzle that it replaced can be had back" {
  tab = typed("123")
  open_example(tab, "Gentle: singles only")
  expect text_of(tab, "h2") == "47 steps to the solution"
  expect tab.is_visible("To get your last puzzle back, choose it under “Open”.")
  tab.click("Type it in")
  tab.click("Undo")
  expect digits_shown(tab).starts_with("123.")
}

test "a pasted puzzle is refused until it has 81 squares" {
  tab = typed("7")
  tab.click("Open")
  tab.click("Paste a puzzle…")
  tab.press("5")
  tab.type("Its 81 squares", easy.clues[1..])
  tab.click("Open it")
  expect tab.is_visible("That has 80 squares, and a sudoku has 81.")
  expect digits_shown(tab).starts_with("7..")
  tab.type("Its 81 squares", easy.clues)
  tab.click("Open it")
  expect digits_shown(tab) == easy.clues and not tab.is_visible("Open it")
}

test "a link carries the clues and entries, and a reload keeps what's typed after it" {
  mine = typed(easy.clues)
  enter(mine, "A1", 1)
  mine.click("Copy link")
  link = mine.copied() else panic("it was copied")

  theirs = open_tab("/#{link.cut('#').1 else ""}", browser: "friend")
  expect digits_shown(theirs) == "1{easy.clues[1..]}" and theirs.is_visible("A1, your entry 1")
  enter(theirs, "B1", 9)
  theirs.reload()
  expect digits_shown(theirs) == "19{easy.clues[2..]}"
}

test "a link that's been cut short leaves the saved puzzle alone" {
  tab = typed("123")
  tab.visit("/#00250")
  expect tab.is_visible("That link doesn't hold a whole puzzle.")
  expect digits_shown(tab).starts_with("123.")
}

test "a puzzle that a link replaced can be had back after the link's tab has closed" {
  mine = typed(easy.clues)
  enter(mine, "A1", 1)
  open_tab("/#{puzzles.with_wings.clues}").close()
  expect digits_shown(mine) == puzzles.with_wings.clues
  mine.click("Open")
  mine.click("34 clues, 1 entry")
  expect digits_shown(mine) == "1{easy.clues[1..]}" and mine.is_visible("A1, your entry 1")
}

test "earlier puzzles are listed latest first, without blanks, examples or the one on the grid" {
  tab = typed("1")
  tab.click("New puzzle")
  press_all(tab, ["1", "2"])
  for title in ["Gentle: singles only", "Tricky: pairs"] { open_example(tab, title) }
  tab.click("Open")
  expect text_of(tab, ".earlier") == "2 clues, 0 entries | 1 clue, 0 entries"
  tab.click("1 clue, 0 entries")
  tab.click("Open")
  expect text_of(tab, ".earlier") == "2 clues, 0 entries"
}
