// The puzzle that's been typed in, which is kept in the browser.
import storage
import extra/undo
import widgets/toasts
import ../examples { Example }
import ../explain/names { square_name }
import ../rules/corrections { Correction, corrected }
import ../rules/earlier { Earlier }
import ../rules/grid { Digit, Square, column_of, row_of }
import ../rules/puzzle { Cell, Puzzle, parse_puzzle }
import ../rules/review { review }

pub type Pen = clue | entry

// Undo brings back the pen and the cursor too, so that typing goes on from where it was.
data Version { puzzle: Puzzle, pen: Pen, cursor: Square }

live saved = storage.slot("puzzle", Text(), on.outside_change: forget_changes())
var history = undo.History<Version>.new()

// Undo ends with its tab, so a puzzle that's replaced is saved as well.
live replaced = storage.slot("earlier", Earlier {})

// Until a puzzle has been saved, there's an example to look at.
pub live puzzle = parse_puzzle(@saved.value) catch _ { Example.half_done.puzzle() }
pub live is_first_visit = @saved.value.is_empty()
pub live reviewed = review(@puzzle)
pub live earlier_puzzles = @replaced.value.texts.filter_map(read_back).filter(it => it != @puzzle)
pub live can_undo = @history.can_undo()
pub live can_redo = @history.can_redo()

pub var pen = likely_pen()
pub var cursor: Square = 0

// What the latest change to the puzzle corrected, if anything.
pub var just_corrected: List<Correction> = []

// The square that the pen for clues was in, if nothing has been done since it wrote there.
var just_typed: Square? = none

// Once the clues are all in, the next digit is probably an entry.
fn likely_pen() -> Pen {
  if @reviewed.verdict is :proper(_) { :entry } else { :clue }
}

pub fn stop_typing() { @just_typed = none }

pub fn use_pen(chosen: Pen) {
  @pen = chosen
  stop_typing()
}

pub fn move_to(square: Square) {
  @cursor = square
  stop_typing()
}

pub fn move_by(across: Int, down: Int) {
  move_to((row_of(@cursor) + down).floor_mod(9) * 9 + (column_of(@cursor) + across).floor_mod(9))
}

pub fn move_on() { move_to(min(@cursor + 1, 80)) }

// Clues are copied in reading order, so the cursor moves on after each.
pub fn write(digit: Digit?) {
  set_cell(match (digit, @pen) {
    (none, _) => :blank
    (some(it), :clue) => :clue(it)
    (some(it), :entry) => :entry(it)
  })

  if @pen == :clue {
    square = @cursor
    move_on()
    @just_typed = square
  }
}

// Among clues, erasing takes back what was just typed, or else goes back from a blank.
pub fn erase() {
  if @just_typed is some(square) {
    move_to(square)
  } else if @pen == :clue and @puzzle.cells[@cursor] is :blank {
    move_to(max(@cursor - 1, 0))
  }

  erase_here()
}

pub fn erase_here() { set_cell(:blank) }

fn set_cell(cell: Cell) {
  if @pen == :entry and @puzzle.cells[@cursor] is :clue(_) {
    toasts.show("{square_name(@cursor)} is a clue. Switch to Clues to change it.")
    return
  }

  var changed = copy @puzzle
  changed.cells[@cursor] = cell
  change_to(changed)
}

pub fn correct_entries() {
  corrections = @reviewed.corrections
  change_to(corrected(@puzzle, corrections))
  @just_corrected = corrections
}

fn read_back(text: Str) -> Puzzle? {
  parse_puzzle(text) catch _ { none }
}

// A blank grid or an untouched example can be had again anyway.
fn is_worth_keeping(current: Puzzle) -> Bool {
  current != (Puzzle {}) and Example.all.all(example => example.puzzle() != current)
}

pub fn open(other: Puzzle) {
  if other != @puzzle and is_worth_keeping(@puzzle) {
    text = @puzzle.to_text()
    @replaced.change(it => it.add(text))
    toasts.show("To get your last puzzle back, choose it under “Open”.")
  }

  change_to(other)
  @cursor = 0
  @pen = likely_pen()
}

fn change_to(changed: Puzzle) {
  stop_typing()
  if changed == @puzzle { return }
  @history.record(current_version())
  save(changed)
}

fn save(changed: Puzzle) {
  @saved.set(changed.to_text())
  @just_corrected = []
}

// Undo would otherwise wipe out what another tab has typed.
fn forget_changes() {
  @history.clear()
  stop_typing()
  @just_corrected = []
}

pub fn undo_change() {
  var version = current_version()
  if @history.undo(edit version) { restore(version) }
}

pub fn redo_change() {
  var version = current_version()
  if @history.redo(edit version) { restore(version) }
}

fn current_version() -> Version { Version { puzzle: @puzzle, pen: @pen, cursor: @cursor } }

fn restore(version: Version) {
  use_pen(version.pen)
  move_to(version.cursor)
  save(version.puzzle)
}
