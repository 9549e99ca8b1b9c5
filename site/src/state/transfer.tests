// Links. What Open offers, and what it keeps, is in views/toolbar.tests.
import test_tabs { open_tab }
import ../page_helpers { digits_shown, enter, typed }
import ../rules/puzzles

with test_tabs

const easy = puzzles.singles_only

test "a link carries the clues and entries, and a reload keeps what's typed after it" {
  mine = typed(easy.clues)
  enter(mine, "A1", 1)
  mine.click("Copy link")
  link = mine.copied() else panic("it was copied")

  theirs = open_tab("/#{link.cut('#').1 else ""}", browser: "friend")
  expect digits_shown(theirs) == "1{easy.clues[1..]}" and theirs.is_visible("A1, your entry 1")
  enter(theirs, "B1", 9)
  theirs.reload()
  expect digits_shown(theirs) == "19{easy.clues[2..]}"
}

test "a link that's been cut short leaves the saved puzzle alone" {
  tab = typed("123")
  tab.visit("/#00250")
  expect tab.is_visible("That link doesn't hold a whole puzzle.")
  expect digits_shown(tab).starts_with("123.")
}
