// The ways in which a whole puzzle comes in or goes out.
import browser
import router
import widgets/toasts
import ../rules/puzzle { Puzzle, parse_puzzle }
import ./editor
import ./focus
import ./player { Mode }

pub fn open_puzzle(puzzle: Puzzle, mode: Mode) {
  editor.open(puzzle)
  focus.switch_to(mode)
}

pub action copy_link() {
  skip if running

  // Chat apps take dots at the end of a link for punctuation, so the blanks are zeros.
  text = editor.puzzle.to_text().replace(".", "0")
  link = "{window.origin}{window.location.pathname}#{text}"
  if await Clipboard.write(link) {
    toasts.show("Copied a link to this puzzle and your entries.", kind: :success)
  } else {
    toasts.show("This browser wouldn't copy the link.", kind: :error)
  }
}

// The puzzle is taken out of the address, or a reload would undo whatever is typed next.
task open_link {
  restart on router.fragment()

  text = router.fragment()
  if text.is_empty() { return }
  router.replace("#")
  puzzle = parse_puzzle(text) catch _ {
    toasts.show("That link doesn't hold a whole puzzle.", kind: :error)
    return
  }

  open_puzzle(puzzle, :typing)
}
