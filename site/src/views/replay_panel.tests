import test_tabs { BrowserTab, css, open_tab, wait }
import ../page_helpers { chosen_tab, digits_shown, enter, press_all, squares_with, text_of, typed }
import ../rules/puzzles

with test_tabs

const easy = puzzles.singles_only

fn kicker(tab: BrowserTab) -> Text { text_of(tab, ".kicker") }

test "a first visit opens on a step, with its evidence lit" {
  tab = open_tab("/")
  expect kicker(tab) == "Step 1 of 37 · Pointing"
  expect text_of(tab, "h2") == "Cross out 4 in D2 and E2"
  expect squares_with(tab, " .option") == "G2 I2" and squares_with(tab, " .crossed_out") == "D2 E2"
  expect squares_with(tab, "[data-light=witness]") == "A1"
  expect text_of(tab, ".tried") == "Naked single | Hidden single"
}

fn numbers(tab: BrowserTab, selector: Str, names: [Str]) -> List<Int> {
  names.filter_map(
    name => (try (try tab.attribute(css(selector), name)).to_float()).round().to_int()
  )
}

test "the outlines and the beams are drawn on the right squares" {
  tab = open_tab("/")
  expect numbers(tab, ".searched rect", ["x", "y", "width", "height"]) == [600, 0, 299, 299]
  expect numbers(tab, ".cleared rect", ["x", "y", "width", "height"]) == [5, 105, 889, 89]
  tab.click("Next")
  expect numbers(tab, ".beams line", ["x1", "y1", "x2", "y2"]) == [150, 750, 450, 750]
}

test "going back restores the pencil marks" {
  tab = open_tab("/")
  tab.click("Back")
  expect tab.is_visible("E5, candidates 1 4") and tab.is_visible("D2, candidates 1 4 8")
  expect text_of(tab, ".tally li")
    == "Naked single × 33 | Hidden single × 1 | Pointing × 1 | Claiming × 1 | Naked pair × 1"
  opening = tab.screen()
  for _ in 0..3 { tab.press("right") }
  expect tab.is_visible("E5, deduced 4") and tab.is_visible("D2, candidates 1 8")
  for _ in 0..5 { tab.press("left") }
  expect tab.screen() == opening and tab.is_disabled("Back")
}

test "a step links to those that it builds on" {
  tab = open_tab("/")
  tab.type("Step", "7")
  expect text_of(tab, "h2") == "H7 is 8"
  expect text_of(tab, ".builds-on button") == "step 4 | step 6"
  tab.click("step 4")
  expect text_of(tab, "h2") == "H5 is 1"
}

test "a wrong entry is left out, and the replay still reaches the solution" {
  tab = typed(easy.clues)
  enter(tab, "A1", 3)
  tab.click("Whole puzzle")
  expect tab.is_visible("Your entry in A1 is wrong") and digits_shown(tab) == easy.clues
  expect text_of(tab, "h2") == "47 steps to the solution"
  tab.press("end")
  expect digits_shown(tab) == easy.solution and tab.is_visible("A1, deduced 1")
  expect text_of(tab, "h2") == "Solved, with no guessing"
}

test "when the techniques run out, the page says so and leaves the rest empty" {
  tab = typed(puzzles.too_hard.clues)
  tab.click("Whole puzzle")
  expect text_of(tab, "h2").ends_with("and then the techniques run out")
  tab.click("Go to the end")
  expect text_of(tab, "h2") == "The techniques have run out"
  expect text_of(tab, ".argument").contains(" 40 squares are still empty")
  expect text_of(tab, ".argument").contains("follows chains of up to five either-ors.")
  expect digits_shown(tab).bytes.count(byte => byte == '.') == 40
  expect tab.count(css(".tried")) == 14
}

test "a finished puzzle has no steps, and a broken one has no replay" {
  tab = typed(easy.solution)
  tab.click("Whole puzzle")
  expect text_of(tab, "h2") == "Nothing is left to solve"

  broken = typed("11")
  broken.click("Whole puzzle")
  expect broken.is_visible("Some clues clash") and not broken.is_visible("Next")
}

test "playing lingers on a pattern, stops at a move by hand, and starts again from the end" {
  tab = open_tab("/")
  tab.click("Play")
  wait(10s)
  expect kicker(tab) == "Step 5 of 37 · Claiming"
  tab.click("Back")
  wait(1m)
  expect kicker(tab) == "Step 4 of 37 · Naked single"
  tab.click("Play")
  wait(2m)
  expect kicker(tab) == "The end"
  tab.click("Play")
  tab.click("Pause")
  wait(1m)
  expect kicker(tab) == "Step 1 of 37 · Pointing"
}

test "P plays and pauses, and Home stops the playing" {
  tab = open_tab("/")
  tab.click("Whole puzzle")
  tab.press("p")
  expect kicker(tab).starts_with("Step 2 of 37") and tab.is_visible("Pause")
  tab.press("p")
  expect tab.is_visible("Play")
  wait(6s)
  expect kicker(tab).starts_with("Step 2 of 37")
  press_all(tab, ["p", "home"])
  expect kicker(tab) == "Before the first step"
  wait(6s)
  expect kicker(tab) == "Before the first step"
}

test "“Replay it all” goes to the whole replay, which keeps its place" {
  tab = open_tab("/#{easy.clues}")
  tab.click("Replay it all")
  expect chosen_tab(tab) == "Whole puzzle"
  expect kicker(tab) == "Before the first step" and text_of(tab, "h2") == "47 steps to the solution"
  tab.press("right")
  expect kicker(tab).starts_with("Step 1 of 47") and text_of(tab, "h2") == "G7 is 8"
  for target in ["Type it in", "Replay it all"] { tab.click(target) }
  expect kicker(tab).starts_with("Step 1 of 47")
}

test "a change to the puzzle, even from another tab, sends the replay back to its start" {
  tab = open_tab("/")
  tab.click("Play")
  _ = typed(easy.clues)
  wait(1m)
  expect kicker(tab) == "Before the first step" and digits_shown(tab) == easy.clues
}

test "typing during a replay changes nothing" {
  tab = open_tab("/")
  before = tab.screen()
  press_all(tab, ["5", "backspace", "delete"])
  expect tab.screen() == before
}

test "each case of a pair can be tried, and is never shown as deduced" {
  tab = open_tab("/")
  tab.type("Step", "6")
  before = tab.screen()
  expect text_of(tab, ".cases button") == "F7 = 4, I7 = 5 | F7 = 5, I7 = 4"
  tab.click("F7 = 5, I7 = 4")
  expect tab.is_visible("F7, supposing 5") and tab.is_visible("I7, supposing 4")
  expect tab.count(css(".links line")) == 4
  tab.click("F7 = 5, I7 = 4")
  expect tab.screen() == before
}

test "a case links its digit to the mark, and goes when the replay moves" {
  tab = open_tab("/")
  tab.type("Step", "5")
  tab.click("C9 = 5")
  expect numbers(tab, ".links line", ["x1", "y1", "x2", "y2"]) == [250, 818, 250, 766]
  tab.click("Next")
  tab.click("Back")
  expect tab.count(css(".supposed")) == 0
}

fn style_of(tab: BrowserTab, selector: Str) -> Text {
  tab.attribute(css(selector), "style") else ""
}

test "a pencil mark has its own place in the square" {
  six = style_of(open_tab("/"), "[data-square=D9] .mark:last-child")

  // Chromium reports the row and the column as one property.
  expect six.contains("grid-area: 2 / 3")
}

test "the timeline has a bar for each step, which is taller for a harder technique" {
  tab = open_tab("/")
  expect (tab.count(css(".bar")), tab.count(css(".bar.pattern"))) == (37, 3)
  for (step, height) in [(2, "30%"), (6, "48%"), (7, "25%")] {
    tab.type("Step", "{step}")
    expect style_of(tab, ".bar.current").contains(height) and tab.count(css(".bar.done")) == step
  }
}

test "a line of the recap goes back to its step" {
  tab = open_tab("/")
  tab.click("Go to the end")
  tab.click(css(".recap span", text: "H7 is 8"))
  expect kicker(tab) == "Step 7 of 37 · Naked single"
}
