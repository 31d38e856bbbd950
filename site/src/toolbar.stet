// The buttons that act on the whole painting.
import icons { Icon }
import ./snapshot
import ./studio

pub view Toolbar() {
  <div class="toolbar">
    <button disabled={not studio.can_undo} on.click={studio.step_back()}>
      <Icon name={icons.undo_2}/>"Undo"
    </button>
    <button disabled={not studio.can_redo} on.click={studio.step_forward()}>
      <Icon name={icons.redo_2}/>"Redo"
    </button>
    <button disabled={studio.is_clean} on.click={studio.start_over()}>"Fresh peach"</button>
    <button on.click={await snapshot.save()}>"Save picture"</button>
  </div>
}
