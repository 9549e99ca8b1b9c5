// Which replay is showing, and how far it has got.
import ../explain/cases { case_picture, cases_of }
import ../explain/distances { Distance, distance_picture, distances }
import ../explain/lighting { step_picture }
import ../explain/picture { Picture, board_picture, typed_picture }
import ../explain/verdicts { squares_at_fault }
import ../rules/grid { Mark, Square }
import ../rules/trim { trim }
import ./editor

pub table Mode | title: Str {
  typing       | "Type it in"
  one_square   | "One square"
  whole        | "Whole puzzle"
}

// A replay has an opening, a scene for each step, and an ending.
pub type Scene = opening | step(Int) | ending

// A newcomer sees the example at its first step. Anyone else sees their puzzle as they left it.
pub var mode = if editor.is_first_visit { Mode.whole } else { Mode.typing }
var whole_position = if editor.is_first_visit { 1 } else { 0 }
var trimmed_position = 0
pub var target: Square? = none
pub var is_playing = false

// The case of the current step that's being tried out.
pub var supposed: List<Mark> = []

pub live whole = editor.reviewed.replay

pub live trimmed = if @mode == :one_square and @whole is some(whole) and @target is some(square) {
  trim(whole, square)
} else {
  none
}

pub live is_choosing = @mode == :one_square and @whole is not none and @trimmed is none

pub live reached = if @is_choosing and @whole is some(whole) {
  distances(whole)
} else {
  List<Distance>()
}

pub live replay = if @mode == :whole { @whole } else { @trimmed?.replay }
pub live position = if @mode == :whole { @whole_position } else { @trimmed_position }
pub live last_position = (@replay?.steps.size else 0) + 1
pub live scene = scene_at(@position, @last_position)
pub live picture = current_picture()

// The square that has a ring round it.
pub live cursor = match @mode {
  :typing => some(editor.cursor)
  :one_square => if @is_choosing { some(editor.cursor) } else { @target }
  :whole => none
}

// A replay with no steps has only an ending.
fn scene_at(at: Int, last: Int) -> Scene {
  if at >= last or last == 1 { :ending } else if at == 0 { :opening } else { :step(at - 1) }
}

fn current_picture() -> Picture {
  if @is_choosing and @whole is some(whole) {
    return distance_picture(editor.puzzle, whole, @reached)
  }

  shown =
    @replay else return typed_picture(editor.puzzle, squares_at_fault(editor.reviewed.verdict))
  match @scene {
    :opening => board_picture(editor.puzzle, shown, 0)
    :step(i) if cases_of(shown.steps[i]).has(@supposed) =>
      case_picture(editor.puzzle, shown, i, @supposed)
    :step(i) => step_picture(editor.puzzle, shown, i)
    :ending => board_picture(editor.puzzle, shown, shown.steps.size)
  }
}

pub fn show(chosen: Mode) {
  editor.stop_typing()
  @mode = chosen
  @supposed = []
  @is_playing = false
}

// Except while typing, picking a square that the replay starts without asks for its own replay.
pub fn pick(square: Square) {
  editor.move_to(square)
  if @mode == :typing or @whole?.start().is_open(square) != true { return }
  if @target != square { @trimmed_position = 0 }
  @target = square
  show(:one_square)
}

pub fn choose_again() {
  @target = none
  show(:one_square)
}

// Any move by hand stops the playing.
pub fn go_to(wanted: Int) {
  set_position(wanted.clamp(0, @last_position))
  @is_playing = false
}

// Choosing the same case again puts it away.
pub fn suppose(marks: List<Mark>) {
  @supposed = if @supposed == marks { [] } else { marks }
  @is_playing = false
}

fn set_position(wanted: Int) {
  @supposed = []
  if @mode == :whole { @whole_position = wanted } else { @trimmed_position = wanted }
}

// Picking up partway through another puzzle's replay would give its digits away.
task follow_puzzle {
  restart on editor.puzzle

  if editor.is_first_visit { return }
  (@whole_position, @trimmed_position) = (0, 0)
  @target = none
  @supposed = []
  @is_playing = false
}

pub fn toggle_playing() {
  if @scene == :ending { set_position(0) }
  @is_playing = not @is_playing
}

task play {
  run while @is_playing

  loop {
    set_position(@position + 1)
    if @scene == :ending { break }
    await sleep(reading_time())
  }

  @is_playing = false
}

// A single is quick to take in, and a pattern isn't.
fn reading_time() -> Duration {
  if @replay is some(shown) and @scene is :step(i) and shown.steps[i].deduction.placed is none {
    5s
  } else {
    2s
  }
}
