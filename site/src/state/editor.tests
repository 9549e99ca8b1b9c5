import test_tabs { BrowserTab, css, open_tab }
import ../page_helpers { click_square, text_of }
import ../rules/puzzles

with test_tabs

type Change = write | erase | new_puzzle | example

fn make(tab: BrowserTab, change: Change) {
  match change {
    :write => tab.click("Write 7")
    :erase => tab.click("Erase")
    :new_puzzle => tab.click("New puzzle")
    :example => {
      tab.click("Open")
      tab.click("Tricky: pairs")
      tab.click("Type it in")
    }
  }
}

// The puzzle, and all that decides what the next digit does to it.
fn state_of(tab: BrowserTab) -> List<Text> {
  [
    tab.stored(:local, "puzzle") else "",
    text_of(tab, ".pens [aria-pressed=true]"),
    tab.attribute(css(".cursor"), "data-square") else "",
  ]
}

test "Undo puts the puzzle, the pen and the cursor back as they were, and so does Redo" {
  set_time_limit(120s)
  tab = open_tab("/#1+9{puzzles.singles_only.clues[2..]}")
  tab.click(each("Clues", "My entries"))
  click_square(tab, "B1")
  before = state_of(tab)
  make(tab, Change.all[each(0..Change.all.size)])
  after = state_of(tab)
  expect after != before
  tab.click("Undo")
  expect state_of(tab) == before
  tab.click("Redo")
  expect state_of(tab) == after
}
