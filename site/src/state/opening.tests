import test_tabs { BrowserTab, css, open_tab }
import ../page_helpers { click_square, typed }
import ../rules/puzzles

with test_tabs

const easy = puzzles.singles_only

type Replacement = new_puzzle | example | paste | link_here | link_in_new_tab

fn replace_puzzle(tab: BrowserTab, replacement: Replacement) {
  match replacement {
    :new_puzzle => tab.click("New puzzle")
    :example => {
      tab.click("Open")
      tab.click("Gentle: singles only")
    }
    :paste => {
      tab.click("Open")
      tab.click("Paste a puzzle…")
      tab.type("Its 81 squares", easy.clues)
      tab.click("Open it")
    }
    :link_here => tab.visit("/#{easy.clues}")
    :link_in_new_tab => open_tab("/#{easy.clues}").close()
  }
}

// This has the clues and the entries.
fn link_of(tab: BrowserTab) -> Text {
  tab.click("Copy link")
  tab.copied() else panic("it was copied")
}

// The puzzle on the grid, and each earlier one that the Open menu gives back.
fn links_on_offer(tab: BrowserTab) -> List<Text> {
  var links: List<Text> = [link_of(tab)]
  loop {
    tab.click("Open")
    if tab.count(css(".earlier")) < links.size { return links }
    tab.click(css(".earlier:last-child"))
    links.push(link_of(tab))
  }
}

test "whatever replaces someone's work, they can have it back on a later visit" (
  rounds: [(Replacement, Bool); 3],
) {
  set_time_limit(120s)
  tab = typed("")
  var made = List<Text>()
  for i, (replacement, reloads) in rounds {
    tab.click("Type it in")
    tab.click("My entries")
    click_square(tab, "A1")
    tab.click("Write {i + 1}")
    made.push(link_of(tab))
    replace_puzzle(tab, replacement)
    if reloads { tab.reload() }
  }

  tab.close()
  offered = links_on_offer(open_tab("/"))
  expect made.filter(link => not offered.has(link)).is_empty()
}
