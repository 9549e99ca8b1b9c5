// Where the keys go after a tab is chosen. Which button Space is for is in space.tests.
import test_tabs { css, open_tab }
import ../page_helpers { chosen_tab, modes, state_of, tab_to, text_of }

with test_tabs

test "after a click on the tab that's already chosen, an arrow takes a step" {
  tab = open_tab("/")
  tab.click("Whole puzzle")
  tab.press("right")
  expect chosen_tab(tab) == "Whole puzzle"
  expect text_of(tab, ".kicker").starts_with("Step 2 of 37")
}

test "the keys do the same after a click on a tab, whichever tab was chosen before" {
  set_time_limit(120s)
  mode = each(modes)
  key = each("left", "right", "home", "end", "space", "enter")
  outcomes = modes.map(before => {
    tab = open_tab("/", browser: before)
    for target in [before, mode] { tab.click(target) }
    tab.press(key)
    expect chosen_tab(tab) == mode
    state_of(tab)
  })

  expect outcomes == [outcomes[0], outcomes[0], outcomes[0]]
}

test "the arrows go on moving between tabs that were reached by keyboard" {
  tab = open_tab("/")
  if each(false, true) { tab.click("Whole puzzle") }
  tab_to(tab, "Whole puzzle")
  tab.press("left")
  expect chosen_tab(tab) == "One square"
  tab.press("left")
  expect chosen_tab(tab) == "Type it in" and tab.is_focused("Type it in")
}

test "an arrow on the tabs changes the tab, and doesn't also take a step" {
  tab = open_tab("/")
  tab.press_in("Whole puzzle", "left")
  expect text_of(tab, "h2") == "Which square are you stuck on?"
  tab.press("right")
  expect text_of(tab, ".kicker") == "Step 1 of 37 · Pointing"
}

test "a click on a tab puts the focus on the cursor's square, or in a replay on the grid" {
  tab = open_tab("/")
  (mode, place) =
    each(("Type it in", ".cursor"), ("One square", ".cursor"), ("Whole puzzle", "#grid"))
  for target in [each(modes), mode] { tab.click(target) }
  expect tab.is_focused(css(place))
}

test "the arrows move between tabs once a screen reader has gone back to the one that was clicked" {
  tab = open_tab("/")
  tab.click("Whole puzzle")
  tab.press_in("Whole puzzle", "left")
  expect chosen_tab(tab) == "One square" and tab.is_focused("One square")
}
