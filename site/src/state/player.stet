// Which replay is showing, and how far it has got.
import ../explain/lighting { step_picture }
import ../explain/picture { Picture, board_picture, typed_picture }
import ../explain/verdicts { squares_at_fault }
import ./editor

pub table Mode | title: Str {
  typing       | "Type it in"
  whole        | "Whole puzzle"
}

// A replay has an opening, a scene for each step, and an ending.
pub type Scene = opening | step(Int) | ending

// A newcomer sees the example at its first step. Anyone else sees their puzzle as they left it.
pub var mode = if editor.is_first_visit { Mode.whole } else { Mode.typing }
pub var position = if editor.is_first_visit { 1 } else { 0 }
pub var is_playing = false

pub live replay = if @mode == :whole { editor.reviewed.replay } else { none }
pub live last_position = (@replay?.steps.size else 0) + 1
pub live scene = scene_at(@position, @last_position)
pub live picture = current_picture()

fn scene_at(at: Int, last: Int) -> Scene {
  if at >= last or last == 1 { :ending } else if at == 0 { :opening } else { :step(at - 1) }
}

fn current_picture() -> Picture {
  shown =
    @replay else return typed_picture(editor.puzzle, squares_at_fault(editor.reviewed.verdict))
  match @scene {
    :opening => board_picture(editor.puzzle, shown, 0)
    :step(i) => step_picture(editor.puzzle, shown, i)
    :ending => board_picture(editor.puzzle, shown, shown.steps.size)
  }
}

pub fn show(chosen: Mode) {
  @mode = chosen
  @is_playing = false
}

// Any move by hand stops the playing.
pub fn go_to(wanted: Int) {
  @position = wanted.clamp(0, @last_position)
  @is_playing = false
}

// Picking up partway through another puzzle's replay would give its digits away.
task start_over {
  restart on editor.puzzle

  if not editor.is_first_visit { go_to(0) }
}

pub fn toggle_playing() {
  if @position == @last_position { @position = 0 }
  @is_playing = not @is_playing
}

task play {
  run while @is_playing

  loop {
    @position += 1
    if @position >= @last_position { break }
    await sleep(reading_time())
  }

  @is_playing = false
}

// A single is quick to take in, and a pattern isn't.
fn reading_time() -> Duration {
  if @replay is some(shown) and @scene is :step(i) and shown.steps[i].deduction.placed is none {
    5s
  } else {
    2s
  }
}
