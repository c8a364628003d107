// The buttons at the top of the page.
import icons { Icon }
import ../store

pub view Toolbar() {
  <div class="row end toolbar">
    <button
      class="ghost icon"
      aria-label="Undo"
      data-tip="Undo"
      disabled={not store.can_undo}
      on.click={store.go_back()}
    >
      <Icon name={icons.undo_2}/>
    </button>
    <button
      class="ghost icon"
      aria-label="Redo"
      data-tip="Redo"
      disabled={not store.can_redo}
      on.click={store.go_forward()}
    >
      <Icon name={icons.redo_2}/>
    </button>
  </div>
}
