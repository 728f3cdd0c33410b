// The page's name, and the buttons that apply to the whole class.
import icons { Icon }
import widgets/dialog
import ../rules/cohort { Cohort }
import ../state
import ./export_dialog { ExportDialog }
import ./paste_dialog

action start_over() {
  skip if running

  detail = "This removes every student and team from this browser."
  if await dialog.confirm(
    "Start a new class?",
    detail: detail,
    accept: "Remove them",
    is_destructive: true,
  ) {
    state.change(cohort => cohort = Cohort())
    paste_dialog.forget_ticks()
  }
}

pub view TopBar() {
  var is_exporting = false

  <header class="top">
    <h1><Icon name={icons.calendar_check}/>"Common Hour"</h1>
    <button
      class="ghost icon"
      aria-label="Undo"
      data-tip="Undo"
      disabled={not state.can_undo}
      on.click={state.go_back()}
    >
      <Icon name={icons.undo_2}/>
    </button>
    <button
      class="ghost icon"
      aria-label="Redo"
      data-tip="Redo"
      disabled={not state.can_redo}
      on.click={state.go_forward()}
    >
      <Icon name={icons.redo_2}/>
    </button>
    <button
      class="ghost"
      aria-label="New class"
      disabled={state.cohort.students.is_empty()}
      on.click={start_over()}
    >
      <Icon name={icons.file_plus}/><span class="wide-only">"New class"</span>
    </button>
    <button aria-label="Paste answers" on.click={paste_dialog.open()}>
      <Icon name={icons.clipboard_paste}/><span class="wide-only">"Paste answers"</span>
    </button>
    <button
      aria-label="Export"
      disabled={state.standings.all(team => team.outlook == :empty)}
      on.click={@is_exporting = true}
    >
      <Icon name={icons.share}/><span class="wide-only">"Export"</span>
    </button>
  </header>
  if @is_exporting { <ExportDialog on.close={@is_exporting = false}/> }
}
