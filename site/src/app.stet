// Common Hour builds project teams that have the skills they need, and an hour in which to meet.
import widgets/dialog
import widgets/shortcuts { Command }
import widgets/toasts
import widgets/tooltips
import ./state
import ./views/paste_dialog { PasteDialog }
import ./views/student_dialog { StudentDialog }
import ./views/top_bar { TopBar }
import ./views/welcome { Welcome }
import ./views/workspace { Workspace }

type Shortcut = undo | redo

const commands = [
  Command { id: Shortcut.undo, label: "Undo", keys: "mod+z" },
  Command { id: Shortcut.redo, label: "Redo", keys: "mod+shift+z" },
]

view Page() {
  var listener = shortcuts.Listener()

  fn press(key: KeyEvent) {
    match @listener.press(key, commands) else return {
      :undo => state.go_back()
      :redo => state.go_forward()
    }
  }

  <div class="app" on.keydown={press(event)}>
    <TopBar/>
    <main>
      if state.cohort.students.is_empty() {
        <Welcome/>
      } else {
        <Workspace/>
      }
    </main>
    <PasteDialog/>
    <StudentDialog/>
    <dialog.ConfirmDialog/>
    <toasts.ToastList class.withheld={paste_dialog.is_open}/>
    <tooltips.Tooltips/>
  </div>
}
