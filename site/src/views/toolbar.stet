// What can be done with the design as a whole.
import icons { Icon }
import ../links
import ../studio

pub view Toolbar() {
  <div class="row">
    <button
      type="button"
      class="icon ghost"
      aria-label="Undo"
      data-tip="Undo"
      disabled={not studio.can_undo}
      on.click={studio.undo()}
    >
      <Icon name={icons.undo_2}/>
    </button>
    <button
      type="button"
      class="icon ghost"
      aria-label="Redo"
      data-tip="Redo"
      disabled={not studio.can_redo}
      on.click={studio.redo()}
    >
      <Icon name={icons.redo_2}/>
    </button>
    <button type="button" class="ghost" on.click={links.copy_link()}>
      <Icon name={icons.link}/>"Copy link"
    </button>
  </div>
}
