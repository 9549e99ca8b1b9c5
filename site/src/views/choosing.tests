import test_tabs { BrowserTab, css, open_tab, wait }
import ../examples { Example }
import ../page_helpers {
  all_names, click_square, enter, open_example, press_all, squares_with, text_of, typed,
}
import ../rules/drawn { Kind, draw }
import ../rules/puzzles

with test_tabs

test "each empty square says how far off it is, and gives no digit away" {
  tab = open_tab("/")
  tab.click("Go to the end")
  tab.click("One square")
  expect text_of(tab, ".nearest button")
    == "E5 · 2 steps | F4 · 3 steps | H5 · 3 steps | H6 · 5 steps | C4 · 6 steps"
  expect tab.is_visible("H5, 3 steps") and squares_with(tab, " .deduced") == ""
}

// The whole replay fills F4 between E5 and H5.
test "a square's replay has only the steps behind it" {
  tab = open_tab("/")
  click_square(tab, "H5")
  expect text_of(tab, "h2") == "H5 needs 3 steps"
  expect text_of(tab, ".argument")
    == "The whole replay has 37. This one fills in 1 other square. Press Next to begin."
  tab.press("end")
  expect text_of(tab, "h2") == "That's why H5 is 1"
  expect text_of(tab, ".recap span") == "Cross out 4 in D2 and E2 | E5 is 4 | H5 is 1"
  expect squares_with(tab, " .deduced") == "E5 H5"
}

test "a trimmed step says where it came in the whole replay" {
  tab = open_tab("/")
  click_square(tab, "H7")
  tab.type("Step", "5")
  expect text_of(tab, ".kicker") == "Step 5 of 6 · Naked pair"
  expect text_of(tab, ".ladder p").starts_with("At step 6 of the whole replay,")
}

test "each replay keeps its own place, and a new square starts from the beginning" {
  tab = open_tab("/")
  tab.type("Step", "20")
  click_square(tab, "H7")
  tab.type("Step", "6")
  click_square(tab, "H7")
  expect text_of(tab, "h2") == "H7 is 8"
  tab.click("Play")
  click_square(tab, "E5")
  wait(1m)
  expect text_of(tab, "h2") == "E5 needs 2 steps"
  tab.click("Whole puzzle")
  expect text_of(tab, ".kicker").starts_with("Step 20 of 37 ")
}

test "a clue or an entry can't be chosen" {
  tab = open_tab("/")
  click_square(tab, each("A1", "E1"))
  expect text_of(tab, ".kicker") == "Step 1 of 37 · Pointing"
}

test "a square can be chosen with the keyboard" {
  tab = open_tab("/")
  press_all(tab, ["c", "left", "left", "enter"])
  expect text_of(tab, "h2") == "H1 needs 7 steps"
}

test "a square that the techniques never reach gets no answer" {
  tab = typed(puzzles.too_hard.clues)
  tab.click("Explain one square")
  expect squares_with(tab, " .beyond").words().list().size == 40
  click_square(tab, squares_with(tab, " .beyond")[..2])
  expect text_of(tab, "h2").ends_with(" is out of reach") and squares_with(tab, " .deduced") == ""
}

test "filling in the chosen square by hand drops the choice" {
  tab = open_tab("/")
  click_square(tab, "E5")
  tab.click("Type it in")
  tab.click("My entries")
  tab.press("4")
  tab.click("One square")
  expect text_of(tab, "h2") == "Which square are you stuck on?" and tab.is_visible("H5, 1 step")
}

fn opened(example: Example) -> BrowserTab {
  tab = open_tab("/")
  open_example(tab, example.title)
  tab
}

// Chooses the square, and reads its steps from the recap. The grid and the opening have to agree.
fn steps_for(tab: BrowserTab, name: Str) -> Text {
  tab.click("One square")
  on_grid = text_of(tab, "[data-square={name}] .reach")
  click_square(tab, name)
  opening = text_of(tab, "h2")
  tab.click("Go to the end")
  steps = tab.count(css(".recap li")).with_noun("step", "steps")
  expect opening == "{name} needs {steps}"
  expect on_grid.replace(" ", "") == steps.replace(" ", "")
  text_of(tab, ".recap span")
}

test "a square that the clues already settle takes one step, and spoils nothing" {
  (name, digit, house) = each(("I8", 3, "the bottom right box"), ("C6", 1, "column C"))
  tab = opened(:gentle)
  expect steps_for(tab, name) == "{name} is {digit}" and squares_with(tab, " .deduced") == name
  tab.click("Back")
  expect text_of(tab, ".kicker") == "Step 1 of 1 · Hidden single"
  expect text_of(tab, ".argument").starts_with("The {digit} has to go somewhere in {house},")
}

test "a hidden single doesn't say that naked singles found nothing, when one was passed over" {
  tab = opened(:gentle)
  click_square(tab, each("I8", "C6"))
  tab.click("Next")
  expect tab.is_visible("G7, candidates 8") and tab.count(css(".tried")) == 0
  expect text_of(tab, ".ladder p")
    == "This square still has several candidates, so it takes a hidden single."
}

test "a hidden single of the whole replay says that naked singles found nothing" {
  tab = open_tab("/")
  click_square(tab, "E5")
  tab.click("Whole puzzle")
  tab.click("Next")
  expect text_of(tab, ".tried") == "Naked single"
  expect text_of(tab, ".ladder p") == "Every easier technique was tried first, and found nothing."
}

test "a square that's two or three singles away takes the shortest way" {
  (name, steps) = each(
    ("E9", "F7 is 1 | E9 is 5"),
    ("D4", "C6 is 1 | D4 is 1"),
    ("E8", "F7 is 1 | E9 is 5 | E8 is 6"),
  )

  expect steps_for(opened(:gentle), name) == steps
}

test "two unrelated singles can lead to a naked one" {
  tab = opened(:gentle)
  expect steps_for(tab, "D6") is "A6 is 2 | C6 is 1 | D6 is 8" | "C6 is 1 | A6 is 2 | D6 is 8"
  tab.click("Back")
  expect text_of(tab, ".kicker") == "Step 3 of 3 · Naked single"
}

test "a right entry shortens a square's replay, and a wrong one doesn't" {
  (digit, steps) = each((1, "E9 is 5"), (5, "F7 is 1 | E9 is 5"))
  tab = opened(:gentle)
  tab.click("Type it in")
  enter(tab, "F7", digit)
  expect steps_for(tab, "E9") == steps
  expect tab.is_visible("Your entry in F7 is wrong") == (digit == 5)
}

test "a replay with harder steps also stops as soon as a single fills its square" {
  tab = opened(:half_done)
  expect steps_for(tab, "H6")
    == "Cross out 4 in D2 and E2 | E5 is 4 | F4 is 1 | "
      + "Cross out 4 in D7, G7 and H7; 5 in H7 | H6 is 4"
  expect squares_with(tab, " .deduced") == "F4 E5 H6"
  tab.click("Back")
  expect text_of(tab, ".argument").starts_with("The 4 has to go somewhere in column H,")
}

test "a long replay can end with another single than the whole replay uses" {
  tab = opened(:half_done)
  expect steps_for(tab, "B2").ends_with("B2 is 5")
  tab.click("Back")
  expect text_of(tab, ".kicker") == "Step 8 of 8 · Hidden single"
}

// Five singles would do: F6, E6, D8, C1 and B8.
test "a square that's more than three singles away needn't get the shortest replay" {
  clues = ".6..432..13.7..9......9..63....8....6....2...9..1...753.....49......4..8...8....."
  tab = open_tab("/#{clues}")
  tab.click("Explain one square")
  click_square(tab, "B8")
  expect text_of(tab, "h2") == "B8 needs 36 steps"
}

test "the hardest example has 16 steps, and leaves 40 squares out of reach" {
  tab = opened(:too_hard)
  expect text_of(tab, "h2") == "16 steps, and then the techniques run out"
  click_square(tab, "D1")
  expect text_of(tab, "h2") == "D1 is out of reach" and tab.count(css(".board .beyond")) == 40
  expect text_of(tab, ".argument").ends_with("follows chains of up to five either-ors.")
}

fn counts_shown(tab: BrowserTab) -> List<Text> {
  all_names().map(name => text_of(tab, "[data-square={name}] .reach"))
}

test "each square of a drawn puzzle gets the replay that the grid promised, and the right digit" {
  set_time_limit(120s)
  (seed, kind) = each((3, Kind.minimal), (2, Kind.ambiguous))
  drawn = draw(u64(seed), kind)
  tab = open_tab("/#{drawn.puzzle().to_text()}")
  tab.click("One square")
  promises = counts_shown(tab)
  for square, name in all_names() {
    promised = promises[square]
    expect promised.is_empty() == (drawn.clues[square] is not none)
    if promised.is_empty() { continue }
    click_square(tab, name)
    if promised == "out of reach" {
      expect text_of(tab, "h2") == "{name} is out of reach"
      continue
    }

    tab.click("Go to the end")
    expect text_of(tab, "h2") == "That's why {name} is {drawn.solution.digits[square]}"
    expect tab.count(css(".recap li")).with_noun("step", "steps") == promised
  }

  if tab.is_visible("Choose another") { tab.click("Choose another") }
  expect counts_shown(tab) == promises
}
