import icons { Icon }
import widgets/toasts
import ./explain/picture { typed_picture }
import ./explain/verdicts { squares_at_fault }
import ./rules/puzzle { Puzzle }
import ./state/editor
import ./state/keys
import ./views/board_view { BoardView }
import ./views/typing { TypingPanel }

view Page() {
  live picture = typed_picture(editor.puzzle, squares_at_fault(editor.reviewed.verdict))

  <div class="page" on.keydown={keys.press(event)}>
    <header class="masthead">
      <div>
        <h1>"Sudoku Reasoning Replay"</h1>
        <p>"Get unstuck one deduction at a time, with no guessing."</p>
      </div>
      <button
        on.click={
          editor.open(Puzzle {})
          keys.focus_cursor()
        }
      >
        <Icon name={icons.plus}/>"New puzzle"
      </button>
    </header>
    <main>
      <div class="board-area" on.keydown={keys.press_on_grid(event)}>
        <BoardView picture={@picture} cursor={editor.cursor} on.pick={editor.move_to(value)}/>
      </div>
      <div class="panel"><TypingPanel/></div>
    </main>
    <toasts.ToastList/>
  </div>
}
