// Common Hour builds project teams that have the skills they need, and an hour in which to meet.
import widgets/tooltips
import ./state
import ./views/board { Board }

view Page() {
  <div class="app">
    <main>
      if state.cohort.students.is_empty() {
        <button on.click={state.open_sample()}>"Try a sample class"</button>
      } else {
        <Board/>
      }
    </main>
    <tooltips.Tooltips/>
  </div>
}
