import icons { Icon }
import ../rules/puzzle { Puzzle }
import ../state/editor
import ../state/keys

pub view Toolbar() {
  <div class="row">
    <button
      on.click={
        editor.open(Puzzle {})
        keys.switch_to(:typing)
      }
    >
      <Icon name={icons.plus}/>"New puzzle"
    </button>
  </div>
}
