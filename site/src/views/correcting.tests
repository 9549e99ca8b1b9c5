import test_tabs { BrowserTab, css, open_tab, wait }
import ../page_helpers {
  chosen_tab, click_square, digits_shown, enter, modes, squares_with, text_of,
}
import ../rules/puzzles

with test_tabs

const nearly_done = puzzles.with_x_chain
const one_left_out = "A search found no solution that has it, so the replay leaves it out."

const all_left_out =
  "A search found no solution that has any of them, so the replay leaves them out."

const d1_not_guessed = "D1 is out of reach of the techniques, and this page doesn't guess it."

fn with_one_wrong() -> BrowserTab {
  tab = open_tab("/#{nearly_done.clues}")
  enter(tab, "G4", 3)
  tab
}

// This starts from "Half done, and stuck". The entry in H6 is right.
fn with_three_wrong() -> BrowserTab {
  tab = open_tab("/")
  tab.click("Type it in")
  for (name, digit) in [("G1", 9), ("B3", 9), ("H6", 4), ("B1", 8)] { enter(tab, name, digit) }
  tab
}

// The techniques fill B1 and H2 of this puzzle, and run out before they get to D1 or F1.
fn too_hard_with(entries: [(Text, Int)]) -> BrowserTab {
  tab = open_tab("/#{puzzles.too_hard.clues}")
  for (name, digit) in entries { enter(tab, name, digit) }
  tab
}

fn saved_puzzle(tab: BrowserTab) -> Text { tab.stored(:local, "puzzle") else panic("it's saved") }

fn earlier_puzzles(tab: BrowserTab) -> Text {
  tab.click("Open")
  listed = text_of(tab, ".earlier")
  tab.press("escape")
  listed
}

test "a wrong entry is corrected, and the replay starts from its new digit" {
  tab = with_one_wrong()
  tab.click("Whole puzzle")
  expect text_of(tab, "h2") == "27 steps to the solution"
  tab.click("Type it in")
  tab.click("Correct it")
  expect text_of(tab, ".corrected") == "Corrected G4 from 3 to 5."
  expect tab.is_visible("G4, your entry 5") and tab.is_focused("G4, your entry 5")
  expect text_of(tab, ".finding strong") == "This puzzle has one solution"
  expect text_of(tab, ".finding p") == "It has 55 clues, and your entry is right."
  expect tab.count(css(".finding button")) == 0
  tab.click("Whole puzzle")
  expect text_of(tab, ".tally li") == "Naked single × 25"
}

test "several entries are corrected on any tab, as one change for Undo and Redo" {
  tab = with_three_wrong()
  before = saved_puzzle(tab)
  mode = each(modes)
  tab.click(mode)
  tab.click("Correct them")
  expect chosen_tab(tab) == mode
  expect text_of(tab, ".corrected")
    == "Corrected B1 from 8 to 9, G1 from 9 to 8 and B3 from 9 to 8."
  tab.click("Type it in")
  expect text_of(tab, ".finding p") == "It has 28 clues, and your 23 entries are right."
  for label in ["B1, your entry 9", "G1, your entry 8", "B3, your entry 8", "H6, your entry 4"] {
    expect tab.is_visible(label)
  }

  after = saved_puzzle(tab)
  tab.click("Undo")
  expect saved_puzzle(tab) == before and tab.is_visible("H6, your entry 4")
  expect text_of(tab, ".finding strong") == "Your entries in B1, G1 and B3 are wrong"
  expect text_of(tab, ".finding button") == "Correct them" and text_of(tab, ".corrected") == ""
  tab.click("Redo")
  expect saved_puzzle(tab) == after and tab.is_disabled("Redo") and text_of(tab, ".corrected") == ""
}

test "a wrong entry that's out of reach has no button, and the replay still runs out" {
  tab = too_hard_with([("D1", 6)])
  for mode in modes {
    tab.click(mode)
    expect text_of(tab, ".finding strong") == "Your entry in D1 is wrong"
    expect text_of(tab, ".finding p") == "{one_left_out} {d1_not_guessed}"
    expect text_of(tab, ".finding button") == ""
  }

  tab.press("end")
  expect text_of(tab, ".argument").contains(" 40 squares are still empty")
}

test "only the wrong entries within reach are corrected, and the button counts just those" {
  tab = too_hard_with([("D1", 6), ("B1", 8)])
  expect text_of(tab, ".finding strong") == "Your entries in B1 and D1 are wrong"
  expect text_of(tab, ".finding p") == "{all_left_out} {d1_not_guessed}"
  tab.click("Correct it")
  expect text_of(tab, ".corrected") == "Corrected B1 from 8 to 7."
  expect tab.is_visible("B1, your entry 7") and tab.is_visible("D1, your entry 6, wrong")
  expect text_of(tab, ".finding strong") == "Your entry in D1 is wrong"
  expect text_of(tab, ".finding p") == "{one_left_out} {d1_not_guessed}"
  expect text_of(tab, ".finding button") == ""
  tab.click("Whole puzzle")
  tab.press("end")
  expect text_of(tab, ".argument").contains(" 40 squares are still empty")
  tab.click("Type it in")
  tab.click("Undo")
  expect tab.is_visible("B1, your entry 8, wrong")
  enter(tab, "H2", 3)
  tab.click("Correct them")
  expect text_of(tab, ".corrected") == "Corrected B1 from 8 to 7 and H2 from 3 to 7."
}

test "a right entry of my own can bring a wrong one within reach" {
  tab = too_hard_with([("F1", 9)])
  expect text_of(tab, ".finding button") == ""
  enter(tab, "D1", 8)
  expect text_of(tab, ".finding p") == one_left_out
  tab.click("Correct it")
  expect text_of(tab, ".corrected") == "Corrected F1 from 9 to 6."
}

test "the notice names each entry that's out of reach" {
  tab = too_hard_with([("F1", 9), ("D1", 6)])
  expect text_of(tab, ".finding p")
    == "{all_left_out} D1 and F1 are out of reach of the techniques, and this page doesn't guess them."
  expect text_of(tab, ".finding button") == ""
}

test "correcting starts the whole replay over, its keys still work, and every tab lists the change" {
  tab = open_tab("/#{puzzles.singles_only.clues}")
  enter(tab, "A1", 2)
  tab.click("Whole puzzle")
  for _ in 0..5 { tab.press("right") }
  expect text_of(tab, ".kicker").starts_with("Step 5 of 47")
  tab.click("Correct it")
  expect tab.is_visible("A1, your entry 1")
  expect text_of(tab, ".kicker") == "Before the first step"
  expect text_of(tab, "h2") == "46 steps to the solution"
  tab.press("right")
  expect text_of(tab, ".kicker").starts_with("Step 1 of 46")
  wait(1h)
  for mode in modes.reversed() {
    tab.click(mode)
    expect text_of(tab, ".corrected") == "Corrected A1 from 2 to 1."
  }

  enter(tab, "B1", 9)
  expect text_of(tab, ".corrected") == ""
}

fn corrected_while_playing() -> BrowserTab {
  tab = open_tab("/#{puzzles.singles_only.clues}")
  enter(tab, "A1", 2)
  for target in ["Whole puzzle", "Play"] { tab.click(target) }
  wait(3s)
  expect text_of(tab, ".kicker").starts_with("Step 2 of 47") and tab.is_visible("Pause")
  tab.click("Correct it")
  tab
}

test "correcting stops a replay that's playing, and leaves it at its start" {
  tab = corrected_while_playing()
  expect text_of(tab, ".corrected") == "Corrected A1 from 2 to 1." and tab.is_visible("Play")
  wait(6s)
  expect text_of(tab, ".kicker") == "Before the first step"
  expect text_of(tab, "h2") == "46 steps to the solution"
}

test "Ctrl+Z only undoes a correction on “Type it in”" {
  tab = corrected_while_playing()
  before = tab.screen()
  tab.press("ctrl+z")
  expect tab.screen() == before
  tab.click("Type it in")
  tab.press("ctrl+z")
  expect tab.is_visible("A1, your entry 2, wrong") and text_of(tab, ".corrected") == ""
  expect text_of(tab, ".finding strong") == "Your entry in A1 is wrong"
}

test "correcting in a square's replay goes back to the choice of square, whose keys still work" {
  tab = with_one_wrong()
  tab.click("One square")
  expect tab.count(css("[data-square=G4] .reach")) == 1
  click_square(tab, "D9")
  tab.click("Correct it")
  expect text_of(tab, "h2") == "Which square are you stuck on?"
  expect tab.is_visible("G4, your entry 5") and tab.count(css("[data-square=G4] .reach")) == 0
  tab.press("enter")
  expect text_of(tab, "h2").starts_with("D9 needs")
}

// The clue in H2 is 1 on paper. With a 3 there, the clues still have just one solution.
test "a mistyped clue can get an entry replaced that's right on paper" {
  clues = puzzles.singles_only.clues
  tab = open_tab("/#+1{clues[1..16]}3{clues[17..]}")
  expect tab.is_visible("H2, clue 3")
  expect text_of(tab, ".finding strong") == "Your entry in A1 is wrong"
  tab.click("Correct it")
  expect text_of(tab, ".corrected") == "Corrected A1 from 1 to 3."
}

test "correcting a full grid leaves nothing to solve" {
  var text = ""
  for i, clue in nearly_done.clues.bytes {
    digit = match i {
      19 => "7"
      20 => "2"
      else => nearly_done.solution[i..i + 1]
    }

    text.add(if clue == '.' { "+{digit}" } else { digit })
  }

  tab = open_tab("/#{text}")
  expect squares_with(tab, "[data-light=wrong]") == "B3 C3"
  tab.click("Correct them")
  expect text_of(tab, ".corrected") == "Corrected B3 from 7 to 2 and C3 from 2 to 7."
  expect digits_shown(tab) == nearly_done.solution
  tab.click("Whole puzzle")
  expect text_of(tab, "h2") == "Nothing is left to solve"
}

test "a corrected digit is an entry in a link and after a reload, even with the pen for clues" {
  tab = with_one_wrong()
  tab.click(each("My entries", "Clues"))
  tab.click("Correct it")
  tab.click("Copy link")
  link = tab.copied() else panic("it was copied")
  expect open_tab("/#{link.cut('#').1 else ""}", browser: "friend").is_visible("G4, your entry 5")
  tab.reload()
  expect tab.is_visible("G4, your entry 5") and text_of(tab, ".corrected") == ""
}

test "the list of corrections outlasts whatever leaves the puzzle as it is" {
  tab = with_one_wrong()
  tab.click("Correct it")
  enter(tab, "G4", 5)
  enter(tab, "A1", 1)
  tab.click("Copy link")
  open_tab("/").close()
  expect text_of(tab, ".corrected") == "Corrected G4 from 3 to 5."
  tab.click("New puzzle")
  expect text_of(tab, ".corrected") == ""
}

test "another browser tab sees the corrected digit, and its typing takes the list away" {
  first = with_one_wrong()
  second = open_tab("/")
  expect second.is_visible("Correct it")
  first.click("Correct it")
  expect second.is_visible("G4, your entry 5") and not second.is_visible("Correct it")
  expect text_of(first, ".corrected") == "Corrected G4 from 3 to 5."
  enter(second, "B3", 2)
  expect text_of(first, ".corrected") == "" and first.is_disabled("Undo")
}

test "the list of corrections is in sight on a short screen, even with the cursor in the top row" {
  tab = open_tab("/#+2{puzzles.singles_only.clues[1..]}")
  tab.resize(360, 480)
  tab.click(each(modes))
  tab.click("Correct it")
  list = tab.bounding_box(css(".corrected"))
  expect 0.0 <= list.y and list.y + list.height <= 480.0
}

test "thirty corrections fit a phone" {
  easy = puzzles.singles_only
  var text = "", wrong = 0
  for i, clue in easy.clues.bytes {
    if clue == '.' and wrong < 30 {
      text.add(if easy.solution[i] == '1' { "+2" } else { "+1" })
      wrong += 1
    } else {
      text.push(clue)
    }
  }

  tab = open_tab("/#{text}")
  tab.resize(320, 740)
  expect not tab.overflows_horizontally(css("html"))
  tab.click("Correct them")
  for mode in modes {
    tab.click(mode)
    expect text_of(tab, ".corrected").split_text(" from ").list().size == 31
    expect not tab.overflows_horizontally(css("html"))
    expect not tab.overflows_horizontally(css(".corrected"))
  }
}

test "correcting adds no earlier puzzle" {
  open_tab("/#1{".".repeat(80)}").close()
  tab = with_one_wrong()
  expect earlier_puzzles(tab) == "1 clue, 0 entries"
  tab.click("Correct it")
  expect earlier_puzzles(tab) == "1 clue, 0 entries"
}

test "correcting doesn't take away an earlier puzzle that was already kept" {
  tab = with_one_wrong()
  tab.click("New puzzle")
  tab.click("Undo")
  kept = tab.stored(:local, "earlier")
  tab.click("Correct it")
  expect tab.stored(:local, "earlier") == kept and earlier_puzzles(tab) == "55 clues, 1 entry"
}

test "only the notice that names wrong entries has a button to correct them" {
  four_solutions =
    "+9923.57....6....323.82...5.965..3217731692845284571396...9.65.1...1.4...619758423"
  notices: List<(Text, Text)> = [
    ("/", "This puzzle has one solution"),
    ("/#55+5{".".repeat(78)}", "Some clues clash"),
    ("/#5+5{".".repeat(79)}", "Copy in the printed clues"),
    ("/#9+9{puzzles.singles_only.clues[2..]}", "These clues have no solution"),
    ("/#{four_solutions}", "These clues have more than one solution"),
  ]

  (address, headline) = each(notices)
  tab = open_tab(address)
  tab.click("Type it in")
  expect text_of(tab, ".finding strong") == headline
  for mode in modes {
    tab.click(mode)
    expect tab.count(css(".finding button")) == 0
  }
}

test "the help says what correcting does" {
  tab = open_tab("/")
  tab.click("Help")
  expect tab.has_text(css("dialog"), "“Correct them” replaces each wrong entry with the digit that")
  expect tab.has_text(css("dialog"), "One that's out of reach stays as you typed it.")
  expect tab.has_text(css("dialog"), "Trial and error is only used to check what you've typed")
}
