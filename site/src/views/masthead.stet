// The top of the page.
import icons { Icon }
import ../collection

pub view Masthead() {
  <header class="masthead">
    <hgroup>
      <h1>"Copies Made From Copies"</h1>
      <p>"What each file has lost, and which can’t be made again"</p>
    </hgroup>
    <div class="tools">
      <button
        class="ghost icon"
        aria-label="Undo"
        data-tip="Undo"
        disabled={not collection.can_undo}
        on.click={collection.step_back()}
      >
        <Icon name={icons.undo_2}/>
      </button>
      <button
        class="ghost icon"
        aria-label="Redo"
        data-tip="Redo"
        disabled={not collection.can_redo}
        on.click={collection.step_forward()}
      >
        <Icon name={icons.redo_2}/>
      </button>
    </div>
  </header>
}
