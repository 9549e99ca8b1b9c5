import icons { Icon }
import widgets/dialog
import widgets/menus
import ../examples { Example }
import ../rules/puzzle { Puzzle, parse_puzzle }
import ../state/editor
import ../state/transfer { open_puzzle }
import ./help { HelpDialog }

pub view Toolbar() {
  var is_pasting = false
  var shows_help = false

  <div class="row toolbar">
    <button on.click={open_puzzle(Puzzle {}, :typing)}>
      <Icon name={icons.plus}/>"New puzzle"
    </button>
    <menus.Menu class="ghost">
      view label() { "Open" <Icon name={icons.chevron_down}/> }
      <menus.MenuItem on.click={@is_pasting = true}>"Paste a puzzle…"</menus.MenuItem>
      <hr/>
      for example in Example.all {
        <menus.MenuItem on.click={open_puzzle(example.puzzle(), :whole)}>
          {example.title}
        </menus.MenuItem>
      }
      <EarlierPuzzles/>
    </menus.Menu>
    <button class="ghost" on.click={transfer.copy_link()}>"Copy link"</button>
    <button class="ghost" on.click={@shows_help = true}>"Help"</button>
  </div>
  if @shows_help { <HelpDialog on.close={@shows_help = false}/> }
  if @is_pasting { <PasteDialog on.close={@is_pasting = false}/> }
}

view EarlierPuzzles() {
  if editor.earlier_puzzles.is_empty() { return }
  <hr/>
  <div role="group" aria-labelledby="earlier-heading">
    <small id="earlier-heading" class="muted">"Your earlier puzzles, latest first"</small>
    for i, puzzle in editor.earlier_puzzles key i {
      <menus.MenuItem class="earlier" on.click={open_puzzle(puzzle, :typing)}>
        "{puzzle.clue_count().with_noun("clue", "clues")}, "
        {puzzle.entry_count().with_noun("entry", "entries")}
      </menus.MenuItem>
    }
  </div>
}

view PasteDialog(on.close) {
  var text = ""
  var problem = ""

  fn submit() {
    puzzle = parse_puzzle(@text) catch e {
      @problem = "That has {e.squares.with_noun("square", "squares")}, and a sudoku has 81."
      return
    }

    on.close()
    open_puzzle(puzzle, :typing)
  }

  <dialog.Dialog aria-label="Paste a puzzle" on.close={on.close()}>
    <form on.submit={submit()}>
      <h2>"Paste a puzzle"</h2>
      <label>
        "Its 81 squares"
        <textarea rows="5" spellcheck="false" value={edit @text}></textarea>
      </label>
      <p class="muted">
        "Go row by row, with a dot or a zero for a blank. Put a plus before an entry of your own."
      </p>
      if not @problem.is_empty() { <p class="danger" role="alert">{@problem}</p> }
      <footer>
        <button type="button" on.click={on.close()}>"Cancel"</button>
        <button class="primary">"Open it"</button>
      </footer>
    </form>
  </dialog.Dialog>
}
