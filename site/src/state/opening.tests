import test_tabs { BrowserTab, css, open_tab }
import ../page_helpers { enter, typed }
import ../rules/puzzles

with test_tabs

const easy = puzzles.singles_only

type Replacement = new_puzzle | example | paste | link_here | link_in_new_tab

fn replace_puzzle(tab: BrowserTab, replacement: Replacement) {
  match replacement {
    :new_puzzle => tab.click("New puzzle")
    :example => {
      tab.click("Open")
      tab.click("Gentle: singles only")
    }
    :paste => {
      tab.click("Open")
      tab.click("Paste a puzzle…")
      tab.type("Its 81 squares", easy.clues)
      tab.click("Open it")
    }
    :link_here => tab.visit("/#{easy.clues}")
    :link_in_new_tab => open_tab("/#{easy.clues}").close()
  }
}

// This has the clues and the entries.
fn link_of(tab: BrowserTab) -> Text {
  tab.click("Copy link")
  tab.copied() else panic("it was copied")
}

// The puzzle on the grid, and each earlier one that the Open menu gives back.
fn links_on_offer(tab: BrowserTab) -> List<Text> {
  var links: List<Text> = [link_of(tab)]
  tab.click("Open")
  for _ in 0..tab.count(css(".earlier")) {
    tab.click(css(".earlier:last-child"))
    links.push(link_of(tab))
    tab.click("Open")
  }

  links
}

test "whatever replaces someone's work, they can have it back on a later visit" {
  set_time_limit(120s)
  replacement = Replacement.all[each(0..Replacement.all.size)]
  reloads = each(false, true)
  tab = typed("")
  var made = List<Text>()
  for digit in 1..=3 {
    tab.click("Type it in")
    enter(tab, "A1", digit)
    made.push(link_of(tab))
    replace_puzzle(tab, replacement)
    if reloads { tab.reload() }
  }

  tab.close()
  offered = links_on_offer(open_tab("/"))
  expect made.filter(link => not offered.has(link)).is_empty()
}
