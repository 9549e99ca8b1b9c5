// The words beside the board, for each scene of a replay.
import ../explain/cases { case_name, cases_of }
import ../explain/evidence { evidence_for }
import ../explain/names { square_name }
import ../explain/words { argument, case_prompt, chain_walk, outcome }
import ../rules/grid { Mark, Square }
import ../rules/replay { Replay }
import ../rules/techniques { Technique }
import ../state/player

pub view Opening(replay: Replay) {
  live steps = replay.steps.size.with_noun("step", "steps")

  <p class="kicker">"Before the first step"</p>
  if replay.end().is_full() {
    <h2>"{@steps} to the solution"</h2>
  } else {
    <h2>"{@steps}, and then the techniques run out"</h2>
  }
  <p class="argument">"Each empty square has its candidates penciled in. Press Next to begin."</p>
  <Tally replay={replay}/>
}

pub view TrimmedOpening(replay: Replay, square: Square) {
  <p class="kicker">"Before the first step"</p>
  <h2>"{square_name(square)} needs {replay.steps.size.with_noun("step", "steps")}"</h2>
  <p class="argument">
    "The whole replay has {player.whole?.steps.size else 0}. This one fills in "
    "{others_filled(replay)}. Press Next to begin."
  </p>
  <Tally replay={replay}/>
}

fn others_filled(replay: Replay) -> Text {
  others = replay.steps.count(step => step.deduction.placed is not none) - 1
  if others == 0 { "no other square" } else { others.with_noun("other square", "other squares") }
}

view Tally(replay: Replay) {
  <ul class="chips tally">
    for technique in Technique.all {
      uses = replay.steps.count(step => step.technique == technique)
      if uses > 0 { <li>"{technique.title} × {uses}"</li> }
    }
  </ul>
}

pub view StepCard(replay: Replay, position: Int) {
  live step = replay.steps[position]
  live builds_on = evidence_for(replay, position).builds_on

  <p class="kicker">
    "Step {position + 1} of {replay.steps.size} · " <b>{@step.technique.title}</b>
  </p>
  <h2>{outcome(@step, replay.boards[position])}</h2>
  <Walk lines={chain_walk(@step.deduction)}/>
  <p class="argument">{argument(@step, replay.boards[position])}</p>
  <Cases choices={cases_of(@step)} prompt={case_prompt(@step)}/>
  if not @builds_on.is_empty() {
    <p class="chips builds-on">
      <span class="muted">"Builds on"</span>
      for i in @builds_on {
        <button
          class="small"
          data-tip={outcome(replay.steps[i], replay.boards[i])}
          on.click={player.go_to(i + 1)}
        >
          "step {i + 1}"
        </button>
      }
    </p>
  }
  if player.trimmed is not none and @step.technique == :hidden_single {
    <HiddenSingleNote/>
  } else {
    <Ladder found={@step.technique} origin={player.trimmed?.origins[position]}/>
  }
}

view Walk(lines: [Text]) {
  if lines.is_empty() { return }
  <ol class="walk">
    for i, line in lines key i { <li>{line}</li> }
  </ol>
}

view Cases(choices: [List<Mark>], prompt: Str) {
  if choices.is_empty() { return }
  <p class="muted">{prompt}</p>
  <p class="chips cases">
    for i, marks in choices key i {
      <button
        class="small"
        aria-pressed={player.supposed == marks}
        on.click={player.suppose(marks)}
      >
        {case_name(marks)}
      </button>
    }
  </p>
}

pub view Ending(replay: Replay) {
  live empty = replay.end().digits.count(digit => digit is none)

  <p class="kicker">"The end"</p>
  if @empty > 0 {
    <h2>"The techniques have run out"</h2>
    <p class="argument">
      "None of them finds anything more, and {@empty} squares are still empty. This page follows "
      "chains of up to five either-ors. Going on would take a longer one, a technique that it "
      "doesn't know, or a guess, so it stops here."
    </p>
    <Ladder found={none}/>
  } else if replay.steps.is_empty() {
    <h2>"Nothing is left to solve"</h2>
    <p class="argument">"Every square is filled in, and they're all right."</p>
  } else {
    <h2>"Solved, with no guessing"</h2>
    <Recap replay={replay}/>
  }
}

pub view TrimmedEnding(replay: Replay, square: Square) {
  digit = replay.end().digits[square] else panic("a trimmed replay ends by filling its square")

  <p class="kicker">"The end"</p>
  <h2>"That's why {square_name(square)} is {digit}"</h2>
  <p class="argument">"It filled in {others_filled(replay)} on the way."</p>
  <Recap replay={replay}/>
}

// The techniques in the order that they were tried, up to the one that found something.
// In a trimmed replay, that happened at the step `origin` of the whole one.
view Ladder(found: Technique?, origin: Int? = none) {
  live tried = Technique.all.filter(it => found.map(used => Int(it) < Int(used)) else true)

  <div class="ladder">
    <p class="muted">
      if found is none {
        "All of these were tried, and found nothing."
      } else if @tried.is_empty() {
        "This is the easiest technique there is."
      } else if origin is some(i) {
        "At step {i + 1} of the whole replay, every easier technique found nothing."
      } else {
        "Every easier technique was tried first, and found nothing."
      }
    </p>
    <ol class="chips">
      for technique in @tried { <li class="tried">{technique.title}</li> }
      if found is some(used) { <li class="found">{used.title}</li> }
    </ol>
  </div>
}

// A trimmed replay takes singles in any order, so there may be a naked one elsewhere on the board.
view HiddenSingleNote() {
  <div class="ladder">
    <p class="muted">"This square still has several candidates, so it takes a hidden single."</p>
    <ol class="chips"><li class="found">{Technique.hidden_single.title}</li></ol>
  </div>
}

view Recap(replay: Replay) {
  <ol class="recap" aria-live="off">
    for i, step in replay.steps key i {
      <li>
        <button class="plain" on.click={player.go_to(i + 1)}>
          <small>{i + 1}</small>
          <span>{outcome(step, replay.boards[i])}</span>
          <small>{step.technique.title}</small>
        </button>
      </li>
    }
  </ol>
}
