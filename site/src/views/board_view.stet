import ../explain/names { column_letter, square_name }
import ../explain/picture { Picture, SquarePicture }
import ../rules/grid { Square, ninths }

// Only the cursor's square is a stop for the Tab key.
pub view BoardView(picture: Picture, cursor: Square?, on.pick: Square) {
  <div class="frame">
    <div class="letters" aria-hidden="true">
      for column in ninths { <span>{column_letter(column)}</span> }
    </div>
    <div class="numbers" aria-hidden="true">
      for row in ninths { <span>{row + 1}</span> }
    </div>
    <div class="board" role="group" aria-label="Sudoku grid">
      for shown in picture.squares {
        <SquareView
          shown={shown}
          has_cursor={cursor == shown.square}
          on.click={on.pick(shown.square)}
        />
      }
    </div>
  </div>
}

view SquareView(shown: SquarePicture, has_cursor: Bool, on.click) {
  <button
    id="square-{shown.square}"
    class="square"
    class.cursor={has_cursor}
    data-light={shown.light.name}
    data-square={square_name(shown.square)}
    aria-label={shown.label()}
    tabindex={if has_cursor { 0 } else { -1 }}
    on.click={on.click()}
  >
    if shown.written is some(written) {
      <span class="digit {written.ink.name}">{written.digit}</span>
    }
  </button>
}
