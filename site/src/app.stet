import ./explain/picture { typed_picture }
import ./rules/puzzle { Puzzle, parse_puzzle }
import ./views/board_view { BoardView }
import ./examples { Example }

view Page() {
  <div class="page">
    <header class="masthead">
      <div>
        <h1>"Sudoku Reasoning Replay"</h1>
        <p>"Get unstuck one deduction at a time, with no guessing."</p>
      </div>
    </header>
    <main>
      <div class="board-area">
        <BoardView picture={typed_picture(Example.half_done.puzzle(), [])} cursor={none}/>
      </div>
    </main>
  </div>
}
