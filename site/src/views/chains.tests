// Chains, as the page shows them.
import test_tabs { BrowserTab, css, open_tab }
import ../page_helpers { click_square, digits_shown, enter, open_example, squares_with, text_of }
import ../rules/puzzles { too_hard, with_mixed_chain, with_x_chain, with_xy_chain }

with test_tabs

fn at_step(clues: Str, step: Int) -> BrowserTab {
  tab = open_tab("/#{clues}")
  tab.click("Whole puzzle")
  tab.type("Step", "{step}")
  tab
}

fn heading(tab: BrowserTab) -> Text { "{text_of(tab, ".kicker")}: {text_of(tab, "h2")}" }

// The first sentence of each numbered line.
fn either_ors(tab: BrowserTab) -> Text {
  tab.texts(css(".walk li")).map(line => "{line.cut('.').0}").join(" | ")
}

test "an X-chain gets a puzzle started, even with a wrong entry in its way" {
  tab = at_step(with_x_chain.clues, 1)
  if each(false, true) {
    tab.click("Type it in")
    enter(tab, "G4", 3)
    tab.click("Whole puzzle")
    tab.click("Next")
    expect tab.is_visible("Your entry in G4 is wrong")
  }

  expect heading(tab) == "Step 1 of 27 · X-chain: Cross out 3 in G4 and I9"
  expect either_ors(tab) == "The 3 in row 5 is in I5 or C5 | The 3 in row 7 is in C7 or G7"
  expect text_of(tab, ".argument").ends_with("G4 and I9 see both, and can't be 3 either way.")
  tab.click("Go to the end")
  expect digits_shown(tab) == with_x_chain.solution
  tab.click("Go to the start")
  expect text_of(tab, ".tally li") == "Naked single × 26 | X-chain × 1"
  tab.click("One square")
  expect ["G4", "I9", "D9"].all(name => tab.is_visible("{name}, 2 steps"))
}

test "a longer X-chain comes before a shorter mixed chain" {
  clues = "468931572217685..3..92478..1..7.46.86.485.7..87216..54.814762..74....18..2..18..7"
  tab = at_step(clues, 3)
  expect heading(tab) == "Step 3 of 32 · X-chain: Cross out 3 in B5"
  expect either_ors(tab)
    == "The 3 in the top left box is in B3 or A3 | The 3 in row 7 is in A7 or H7 | "
      + "The 3 in column G is in G9 or G6 | The 3 in the center box is in F6 or F5"
  tab.click("Next")
  expect heading(tab) == "Step 4 of 32 · Naked single: B5 is 9"
  expect text_of(tab, ".builds-on button").ends_with("step 3")
}

test "an XY-chain comes after twelve techniques, and Back restores its mark" {
  tab = at_step(with_xy_chain.clues, 1)
  expect heading(tab) == "Step 1 of 24 · XY-chain: Cross out 2 in A3"
  expect either_ors(tab) == "E3 is 2 or 6 | E7 is 6 or 8 | D8 is 8 or 6 | A8 is 6 or 2"
  expect tab.count(css(".tried")) == 12 and text_of(tab, ".tried").ends_with("| X-chain")
  tab.click("Next")
  expect text_of(tab, "[data-square=A3] .bystander") == "1 | 6"
  for _ in 0..2 { tab.click("Back") }
  expect text_of(tab, "[data-square=A3] .bystander") == "1 | 2 | 6"
}

test "a square's replay has the chain that it needs, and leaves out the one before" {
  tab = at_step(with_mixed_chain.clues, 1)
  expect heading(tab).ends_with("X-chain: Cross out 6 in G1 and H7")
  expect either_ors(tab) == "The 6 in row 3 is in H3 or C3 | The 6 in row 8 is in C8 or G8"
  tab.click("Next")
  expect heading(tab).ends_with("Mixed chain: Cross out 8 in E7")
  tab.click("Next")
  expect heading(tab).ends_with("Hidden single: F7 is 8")

  click_square(tab, "F7")
  for position in 0..=3 {
    tab.type("Step", "{position}")
    expect ["G1", "H7"].all(it => text_of(tab, "[data-square={it}] .bystander").contains("6"))
    expect tab.count(css(".strands path")) == if position == 1 { 5 } else { 0 }
  }

  expect tab.texts(css(".recap span")) == ["Cross out 8 in E7", "F7 is 8"]
}

test "with four solutions, a chain of five helps to fill just the squares that they share" {
  clues = ".923.57....6....323.82...5.965..3217731692845284571396...9.65.1...1.4...619758423"
  tab = at_step(clues, 4)
  expect tab.is_visible("These clues have more than one solution")
  expect heading(tab) == "Step 4 of 15 · XY-chain: Cross out 4 in B3"
  expect either_ors(tab)
    == "I3 is 4 or 9 | I8 is 9 or 8 | A8 is 8 or 5 | B8 is 5 or 2 | B7 is 2 or 4"
  tab.click("Go to the end")

  // A separate program found the solutions.
  expect digits_shown(tab)
    == ".923.5768..6..7932378269154965..3217731692845284571396...9.65.1...1.46.9619758423"
  expect text_of(tab, ".argument").contains(" 18 squares are still empty")
}

test "the extreme example is solved, with a chain after its first 28 steps" {
  tab = open_tab("/")
  open_example(tab, "Extreme: chains")
  tab.type("Step", "29")
  expect heading(tab) == "Step 29 of 64 · X-chain: Cross out 2 in F2"
  expect tab.count(css(".walk li")) == 2
  tab.click("Go to the end")
  expect text_of(tab, "h2") == "Solved, with no guessing"
  expect tab.texts(css(".recap small:last-child")).find_where(it => it.ends_with("chain")) == 28
  tab.click("One square")
  expect tab.count(css(".board .reach")) == 53 and tab.count(css(".board .beyond")) == 0
}

test "the hardest example ends with three mixed chains, and doesn't go on to one of six" {
  tab = at_step(too_hard.clues, 13)
  expect tab.count(css(".walk li")) == 0
  for (step, size, gone) in [(14, 4, "8 in D8"), (15, 5, "8 in E3"), (16, 5, "5 in F8")] {
    tab.click("Next")
    expect heading(tab) == "Step {step} of 16 · Mixed chain: Cross out {gone}"
    expect tab.count(css(".walk li")) == size
  }
}

test "the help explains all three chains" {
  tab = open_tab("/")
  tab.click("Help")
  expect tab.texts(css("dialog li b"))[11..] == ["X-chain.", "XY-chain.", "Mixed chain."]
  expect text_of(tab, "dialog p i").ends_with("either-or | clash | chain")
}

test "a chain has just two ways to try, and each shows what rules the marks out" {
  tab = at_step(with_x_chain.clues, 1)
  before = tab.screen()
  expect text_of(tab, ".cases button") == "I5 = 3 | C5 = 3, G7 = 3"
  expect tab.is_visible("Try both ways: I5 is 3, or it isn't. The same marks go every time.")
  for (way, squares) in [("I5 = 3", "I5"), ("C5 = 3, G7 = 3", "C5 G7")] {
    tab.click(way)
    expect squares_with(tab, " .supposed") == squares and tab.count(css(".links line")) == 2
    expect squares_with(tab, " .crossed_out") == "G4 I9"
  }

  tab.click("C5 = 3, G7 = 3")
  expect tab.screen() == before
}

test "a far end can rule a mark out of its own square" {
  tab = at_step(with_mixed_chain.clues, 2)
  tab.click("I1 = 8, H1 = 2, E7 = 2")
  expect tab.is_visible("E7, supposing 2, crossing out 8") and tab.count(css(".links line")) == 0
  tab.click("E1 = 8")
  expect squares_with(tab, " .supposed") == "E1" and tab.count(css(".links line")) == 1
}

test "the grid joins a chain's marks and picks out its ends, and the legend says how" {
  tab = at_step(with_mixed_chain.clues, 2)
  expect squares_with(tab, " .chain_end") == "E1 E7" and squares_with(tab, " .option") == "H1 I1 H7"
  expect tab.count(css("path[data-bond=either_or]")) == 3
  expect tab.count(css("path[data-bond=clash]")) == 2
  expect tab.is_visible("E7, candidates 2 6, chain ends at 2, crossing out 8")
  expect text_of(tab, ".legend li").ends_with("a chain's end | either-or | clash")
  tab.click("Next")
  expect tab.count(css(".strands path")) == 0 and squares_with(tab, " .chain_end") == ""
}

test "a chain of five fits a phone, with its longest way to try" {
  tab = at_step(too_hard.clues, 16)
  tab.resize(360, 740)
  expect tab.count(css(".walk li")) == 5 and tab.count(css(".strands path")) == 9
  expect not tab.overflows_horizontally(css("html"))
    and not tab.overflows_horizontally(css(".scene"))
}

test "a chain is a harder step on the timeline, and its bar fits there" {
  tab = at_step(with_mixed_chain.clues, 1)
  for (step, height) in [(1, "88%"), (2, "100%")] {
    tab.type("Step", "{step}")
    expect (tab.attribute(css(".bar.pattern.current"), "style") else "").contains(
      "height: {height}"
    )
  }
}
