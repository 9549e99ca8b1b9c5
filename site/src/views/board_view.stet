import ../explain/names { column_letter, square_name }
import ../explain/picture { Penciled, Picture, Reach, SquarePicture }
import ../rules/grid { Square, ninths }
import ./overlay { Overlay }

// Only the cursor's square is a stop for the Tab key.
pub view BoardView(picture: Picture, cursor: Square?, on.pick: Square) {
  <div class="frame">
    <div class="letters" aria-hidden="true">
      for column in ninths { <span>{column_letter(column)}</span> }
    </div>
    <div class="numbers" aria-hidden="true">
      for row in ninths { <span>{row + 1}</span> }
    </div>
    <div id="grid" class="board" tabindex="-1" role="group" aria-label="Sudoku grid">
      for shown in picture.squares {
        <SquareView
          shown={shown}
          has_cursor={cursor == shown.square}
          on.click={on.pick(shown.square)}
        />
      }
      <Overlay picture={picture}/>
    </div>
  </div>
}

view SquareView(shown: SquarePicture, has_cursor: Bool, on.click) {
  <button
    id="square-{shown.square}"
    class="square"
    class.cursor={has_cursor}
    data-light={shown.light.name}
    data-square={square_name(shown.square)}
    aria-label={shown.label()}
    tabindex={if has_cursor { 0 } else { -1 }}
    on.click={on.click()}
  >
    if shown.written is some(written) {
      <span class="digit {written.ink.name}">{written.digit}</span>
    }
    if not shown.marks.is_empty() { <Marks marks={shown.marks}/> }
    if shown.reach is some(reach) { <ReachView reach={reach}/> }
  </button>
}

// The fewer steps a square needs, the brighter it is.
view ReachView(reach: Reach) {
  glow = if reach is :steps(count) { 300 / (count + 2) } else { 0 }

  <span class="reach" class.beyond={reach == :beyond} style.--glow="{glow}%">{reach.label()}</span>
}

// Each digit has its own place in the square, as on a phone's keypad.
view Marks(marks: [Penciled]) {
  <span class="marks">
    for mark in marks {
      <span
        class="mark {mark.role.name}"
        style.grid-row="{(mark.digit + 2) / 3}"
        style.grid-column="{(mark.digit + 2) % 3 + 1}"
      >
        {mark.digit}
      </span>
    }
  </span>
}
