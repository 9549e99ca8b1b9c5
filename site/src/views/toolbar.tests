// Open: examples, pasted puzzles and earlier ones.
import test_tabs { BrowserTab, css, open_tab }
import ../page_helpers {
  all_names, digits_shown, enter, open_example, paste_puzzle, press_all, text_of, typed,
}
import ../rules/puzzles

with test_tabs

const easy = puzzles.singles_only

test "an example opens at its start, and the puzzle that it replaced can be had back" {
  tab = typed("123")
  open_example(tab, "Gentle: singles only")
  expect text_of(tab, "h2") == "47 steps to the solution"
  expect tab.is_visible("To get your last puzzle back, choose it under “Open”.")
  tab.click("Type it in")
  tab.click("Undo")
  expect digits_shown(tab).starts_with("123.")
}

test "a pasted puzzle is refused until it has 81 squares" {
  tab = typed("7")
  tab.click("Open")
  tab.click("Paste a puzzle…")
  tab.press("5")
  tab.type("Its 81 squares", easy.clues[1..])
  tab.click("Open it")
  expect tab.is_visible("That has 80 squares, and a sudoku has 81.")
  expect digits_shown(tab).starts_with("7..")
  tab.type("Its 81 squares", easy.clues)
  tab.click("Open it")
  expect digits_shown(tab) == easy.clues and not tab.is_visible("Open it")
}

test "a puzzle that a link replaced can be had back after the link's tab has closed" {
  mine = typed(easy.clues)
  enter(mine, "A1", 1)
  open_tab("/#{puzzles.with_wings.clues}").close()
  expect digits_shown(mine) == puzzles.with_wings.clues
  mine.click("Open")
  mine.click("34 clues, 1 entry")
  expect digits_shown(mine) == "1{easy.clues[1..]}" and mine.is_visible("A1, your entry 1")
}

test "earlier puzzles are listed latest first, without blanks, examples or the one on the grid" {
  tab = typed("1")
  tab.click("New puzzle")
  press_all(tab, ["1", "2"])
  for title in ["Gentle: singles only", "Tricky: pairs"] { open_example(tab, title) }
  tab.click("Open")
  expect text_of(tab, ".earlier") == "2 clues, 0 entries | 1 clue, 0 entries"
  tab.click("1 clue, 0 entries")
  tab.click("Open")
  expect text_of(tab, ".earlier") == "2 clues, 0 entries"
}

type Replacement = new_puzzle | example | paste | link_here | link_in_new_tab

fn replace_puzzle(tab: BrowserTab, replacement: Replacement) {
  match replacement {
    :new_puzzle => tab.click("New puzzle")
    :example => open_example(tab, "Gentle: singles only")
    :paste => paste_puzzle(tab, easy.clues)
    :link_here => tab.visit("/#{easy.clues}")
    :link_in_new_tab => open_tab("/#{easy.clues}").close()
  }
}

// This has the clues and the entries.
fn link_of(tab: BrowserTab) -> Text {
  tab.click("Copy link")
  tab.copied() else panic("it was copied")
}

// The puzzle on the grid, and each earlier one that the Open menu gives back.
fn links_on_offer(tab: BrowserTab) -> List<Text> {
  var links: List<Text> = [link_of(tab)]
  tab.click("Open")
  for _ in 0..tab.count(css(".earlier")) {
    tab.click(css(".earlier:last-child"))
    links.push(link_of(tab))
    tab.click("Open")
  }

  links
}

test "whatever replaces someone's work, they can have it back on a later visit" {
  set_time_limit(120s)
  replacement = each(Replacement.all)
  reloads = each(false, true)
  tab = typed("")
  var made = List<Text>()
  for digit in 1..=3 {
    tab.click("Type it in")
    enter(tab, "A1", digit)
    made.push(link_of(tab))
    replace_puzzle(tab, replacement)
    if reloads { tab.reload() }
  }

  tab.close()
  offered = links_on_offer(open_tab("/"))
  expect made.filter(link => not offered.has(link)).is_empty()
}

test "going back and forth between two puzzles doesn't push out a third" {
  set_time_limit(120s)
  tab = open_tab("/")
  starts: List<(Text, Text, Int)> = [
    ("Gentle: singles only", "A1", 1),
    ("Too hard for this page", "B1", 7),
    ("Half done, and stuck", "H6", 4),
  ]

  for (title, name, digit) in starts {
    open_example(tab, title)
    tab.click("Type it in")
    enter(tab, name, digit)
  }

  for _ in 0..12 {
    tab.click("Open")
    tab.click(css(".earlier:first-of-type"))
    empty = digits_shown(tab).find('.') else panic("a square is empty")
    enter(tab, all_names()[empty], 1)
  }

  if each(false, true) { tab.reload() }
  tab.click("Open")
  expect tab.count(css(".earlier")) == 10
  tab.click(css(".earlier:last-child"))
  expect digits_shown(tab) == "1{easy.clues[1..]}" and tab.is_visible("A1, your entry 1")
}

test "of eleven puzzles that all have different clues, the first goes" {
  set_time_limit(120s)
  tab = open_tab("/")
  for count in 1..=12 { tab.visit("/#{"1".repeat(count)}{"0".repeat(81 - count)}") }
  tab.click("Open")
  expect tab.texts(css(".earlier")) == List.filled_by(10, i => "{11 - i} clues, 0 entries")
}
