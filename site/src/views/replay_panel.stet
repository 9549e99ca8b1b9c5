import icons { Icon }
import ../rules/grid { Square }
import ../rules/replay { Replay }
import ../rules/techniques { Technique }
import ../state/keys
import ../state/player
import ./choosing { TargetBar }
import ./scenes { Ending, Opening, StepCard, TrimmedEnding, TrimmedOpening }

// `target` is the square that the replay has been trimmed for, if any.
pub view ReplayPanel(replay: Replay, target: Square?) {
  if target is some(square) { <TargetBar square={square}/> }
  if not replay.steps.is_empty() {
    <Controls/>
    <Timeline replay={replay}/>
  }
  <section class="scene" aria-live="polite">
    match (player.scene, target) {
      (:opening, none) => <Opening replay={replay}/>
      (:opening, some(square)) => <TrimmedOpening replay={replay} square={square}/>
      (:step(i), _) => <StepCard replay={replay} position={i}/>
      (:ending, none) => <Ending replay={replay}/>
      (:ending, some(square)) => <TrimmedEnding replay={replay} square={square}/>
    }
  </section>
  if target is none and not replay.steps.is_empty() {
    <p class="muted">"Choose an empty square to see just the steps behind it."</p>
  }
}

view Controls() {
  live is_at_start = player.position == 0
  live is_at_end = player.position == player.last_position

  <div class="controls">
    <button
      aria-label="Go to the start"
      data-tip="Go to the start"
      disabled={@is_at_start}
      on.click={player.go_to(0)}
    >
      <Icon name={icons.chevron_first}/>
    </button>
    <button disabled={@is_at_start} on.click={player.go_to(player.position - 1)}>
      <Icon name={icons.arrow_left}/>"Back"
    </button>
    <button class="primary" disabled={@is_at_end} on.click={player.go_to(player.position + 1)}>
      "Next"<Icon name={icons.arrow_right}/>
    </button>
    <button
      aria-label="Go to the end"
      data-tip="Go to the end"
      disabled={@is_at_end}
      on.click={player.go_to(player.last_position)}
    >
      <Icon name={icons.chevron_last}/>
    </button>
    <button on.click={player.toggle_playing()}>
      if player.is_playing {
        <Icon name={icons.pause}/>"Pause"
      } else {
        <Icon name={icons.play}/>"Play"
      }
    </button>
  </div>
}

// There's a bar for each scene, as tall as its technique is hard. An unseen slider lies over them.
view Timeline(replay: Replay) {
  <div class="timeline">
    <span class="bookend" class.current={player.scene == :opening}></span>
    for i, step in replay.steps key i {
      <span
        class="bar"
        class.pattern={step.deduction.placed is none}
        class.done={i < player.position}
        class.current={player.scene == :step(i)}
        style.height="{25 + 75 * Int(step.technique) / (Technique.all.size - 1)}%"
      ></span>
    }
    <span class="bookend" class.current={player.scene == :ending}></span>
    <input
      type="range"
      aria-label="Step"
      min="0"
      max={player.last_position}
      value={player.position}
      on.input={player.go_to(value)}
      on.keydown={keys.press_on_control(event)}
      style.--scenes="{player.last_position + 1}"
    />
  </div>
}
