import widgets/dialog
import widgets/shortcuts
import ../rules/techniques { Technique }
import ../state/keys

table definition(technique: Technique) -> Str {
  :naked_single  => "A square has just one candidate."
  :hidden_single => "A digit has just one place in a row, a column or a box."
  :pointing      => "A digit's places in a box all lie in one row or column."
  :claiming      => "A digit's places in a row or a column all lie in one box."
  :naked_pair    => "Two squares that see each other have the same two candidates."
  :hidden_pair   => "Two digits have the same two places in a row, a column or a box."
  :naked_triple  => "Like a naked pair, with three squares and three candidates."
  :hidden_triple => "Like a hidden pair, with three digits and three places."
  :x_wing        => "A digit's places in two rows lie in two columns, or the other way round."
  :y_wing        => "Both of a square's candidates force the same digit into a square that it sees."
  :swordfish     => "Like an X-wing, with three rows and three columns."
  :x_chain       => "A chain whose marks are all one digit."
  :xy_chain      => "A chain in which each either-or is a square's two candidates."
  :mixed_chain   => "Any other chain."
}

pub view HelpDialog(on.close) {
  <dialog.Dialog class="help" aria-label="How it works" on.close={on.close()}>
    <div class="stack">
      <div class="row">
        <h2>"How it works"</h2>
        <button class="end" on.click={on.close()}>"Close"</button>
      </div>
      <p>
        "A square's "
        <i>"candidates"</i>
        " are the digits that it could still hold, and are shown in "
        "pencil. Two squares " <i>"see"</i> " each other if they share a row, a column or a box."
      </p>
      <p>
        "Each step of the whole replay uses the first of these techniques that finds something. "
        "If none does, the replay stops. One square's replay takes the singles that it needs in "
        "any order. Trial and error is only used to check what you've typed, and no digit "
        "that it finds is kept or shown."
      </p>
      <p>
        "“Correct it” or “Correct them” replaces each wrong entry with the digit that the whole "
        "replay puts there, and lists what changed. One that's out of reach stays as you typed it."
      </p>
      <ol>
        for technique in Technique.all {
          <li><b>"{technique.title}. "</b>{definition(technique)}</li>
        }
      </ol>
      <p>
        "An " <i>"either-or"</i> " is a square's only two candidates, or a digit's only two places "
        "in a row, a column or a box. Two marks " <i>"clash"</i> " if they're different digits in "
        "one square, or the same digit in squares that see each other."
      </p>
      <p>
        "A " <i>"chain"</i> " is two to five either-ors in order, where the second mark of each "
        "clashes with the first of the next. If its first mark is false, each second mark is true "
        "in turn. So at least one end is true, and a mark that clashes with both ends can go. The "
        "shortest chain of each kind is used first."
      </p>
      <h3>"Keys on this screen"</h3>
      <shortcuts.Sheet commands={keys.commands}/>
    </div>
  </dialog.Dialog>
}
