// Chains, as the page shows them.
import test_tabs { BrowserTab, css, open_tab }
import ../page_helpers { squares_with, text_of }
import ../rules/puzzles { too_hard, with_mixed_chain, with_x_chain }

with test_tabs

fn at_step(clues: Str, step: Int) -> BrowserTab {
  tab = open_tab("/#{clues}")
  tab.click("Whole puzzle")
  tab.type("Step", "{step}")
  tab
}

test "a chain has just two ways to try, and each shows what rules the marks out" {
  tab = at_step(with_x_chain.clues, 1)
  before = tab.screen()
  expect text_of(tab, ".cases button") == "I5 = 3 | C5 = 3, G7 = 3"
  expect tab.is_visible("Try both ways: I5 is 3, or it isn't. The same marks go every time.")
  for (way, squares) in [("I5 = 3", "I5"), ("C5 = 3, G7 = 3", "C5 G7")] {
    tab.click(way)
    expect squares_with(tab, " .supposed") == squares and tab.count(css(".links line")) == 2
    expect squares_with(tab, " .crossed_out") == "G4 I9"
  }

  tab.click("C5 = 3, G7 = 3")
  expect tab.screen() == before
}

test "a far end can rule a mark out of its own square" {
  tab = at_step(with_mixed_chain.clues, 2)
  tab.click("I1 = 8, H1 = 2, E7 = 2")
  expect tab.is_visible("E7, supposing 2, crossing out 8") and tab.count(css(".links line")) == 0
  tab.click("E1 = 8")
  expect squares_with(tab, " .supposed") == "E1" and tab.count(css(".links line")) == 1
}

test "the grid joins a chain's marks and picks out its ends, and the legend says how" {
  tab = at_step(with_mixed_chain.clues, 2)
  expect squares_with(tab, " .chain_end") == "E1 E7" and squares_with(tab, " .option") == "H1 I1 H7"
  expect tab.count(css("path[data-bond=either_or]")) == 3
  expect tab.count(css("path[data-bond=clash]")) == 2
  expect tab.is_visible("E7, candidates 2 6, chain ends at 2, crossing out 8")
  expect text_of(tab, ".legend li").ends_with("a chain's end | either-or | clash")
  tab.click("Next")
  expect tab.count(css(".strands path")) == 0 and squares_with(tab, " .chain_end") == ""
}

test "a chain of five fits a phone, with its longest way to try" {
  tab = at_step(too_hard.clues, 16)
  tab.resize(360, 740)
  expect tab.count(css(".walk li")) == 5 and tab.count(css(".strands path")) == 9
  expect not tab.overflows_horizontally(css("html"))
    and not tab.overflows_horizontally(css(".scene"))
}

test "a chain is a harder step on the timeline, and its bar fits there" {
  tab = at_step(with_mixed_chain.clues, 1)
  for (step, height) in [(1, "88%"), (2, "100%")] {
    tab.type("Step", "{step}")
    expect (tab.attribute(css(".bar.pattern.current"), "style") else "").contains(
      "height: {height}"
    )
  }
}
