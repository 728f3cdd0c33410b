// The page's name, and the buttons that apply to the whole class.
import icons { Icon }
import ../state
import ./paste_dialog

pub view TopBar() {
  <header class="top">
    <h1><Icon name={icons.calendar_check}/>"Common Hour"</h1>
    <button
      class="ghost icon"
      aria-label="Undo"
      data-tip="Undo"
      disabled={not state.can_undo}
      on.click={state.go_back()}
    >
      <Icon name={icons.undo_2}/>
    </button>
    <button
      class="ghost icon"
      aria-label="Redo"
      data-tip="Redo"
      disabled={not state.can_redo}
      on.click={state.go_forward()}
    >
      <Icon name={icons.redo_2}/>
    </button>
    <button aria-label="Paste answers" on.click={paste_dialog.open()}>
      <Icon name={icons.clipboard_paste}/><span class="wide-only">"Paste answers"</span>
    </button>
  </header>
}
