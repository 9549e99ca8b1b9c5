import browser
import widgets/tabs
import widgets/toasts
import widgets/tooltips
import ./rules/review { review }
import ./rules/search { solutions_of }
import ./rules/verdict { verdict_on }
import ./state/focus
import ./state/keys
import ./state/player { Mode }
import ./views/board_view { BoardView }
import ./views/choosing { ChoosingPanel }
import ./views/findings { Findings }
import ./views/legend { Legend }
import ./views/replay_panel { ReplayPanel }
import ./views/toolbar { Toolbar }
import ./views/typing { TypingPanel }

// The search guesses, so all that it may give is the review's verdict on what was typed.
claim never uses solutions_of except [verdict_on]
claim never uses verdict_on except [review]

view Page() {
  <div class="page" on.keydown={keys.press(event)} on.mount={focus.watch(element)}>
    <header class="masthead">
      <div>
        <h1>"Sudoku Reasoning Replay"</h1>
        <p>"Get unstuck one deduction at a time, with no guessing."</p>
      </div>
      <Toolbar/>
    </header>
    <main>
      <ModeTabs/>
      <BoardArea/>
      <tabs.Panel id="modes" class="panel"><PanelContent/></tabs.Panel>
      if player.replay is not none { <div class="legend-area"><Legend/></div> }
    </main>
    <toasts.ToastList/>
    <tooltips.Tooltips/>
  </div>
}

view ModeTabs() {
  <div class="tabs" on.keydown={keys.press_on_control(event)} on.mouseup={focus.release_on_tabs()}>
    <tabs.Tabs
      id="modes"
      aria-label="What to do"
      items={Mode.all}
      selected={player.mode}
      on.select={focus.select_tab(value)}
    >
      view label(mode) { {mode.title} }
    </tabs.Tabs>
  </div>
}

view BoardArea() {
  <div class="board-area">
    <BoardView picture={player.picture} cursor={player.cursor} on.pick={player.pick(value)}/>
  </div>
}

view PanelContent() {
  if player.mode == :typing {
    <TypingPanel/>
  } else {
    <Findings/>
    if player.is_choosing {
      <ChoosingPanel/>
    } else if player.replay is some(replay) {
      <ReplayPanel
        replay={replay}
        target={if player.mode == :one_square { player.target } else { none }}
      />
    } else {
      <button on.click={focus.switch_to(:typing)}>"Go back to the clues"</button>
    }
  }
}
