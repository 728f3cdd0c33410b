// Shows the teams as they'll be sent, to copy or download.
import browser
import icons { Icon }
import widgets/dialog
import widgets/toasts
import ../formats/handout
import ../rules/cohort { team_name }
import ../rules/words { listed }
import ../state

action copy_message() {
  skip if running

  if await Clipboard.write(handout.message(state.cohort)) {
    toasts.show("Copied.", kind: :success)
  } else {
    toasts.show("This browser wouldn't copy it. Select the text and copy that.", kind: :error)
  }
}

fn download() {
  Files.download(File([handout.spreadsheet(state.cohort)], "teams.csv"))
}

pub view ExportDialog(on.close) {
  unready = state.standings.filter(team => not team.is_ready() and team.outlook != :empty)
  withheld = state.standings.filter(team => team.regular is :withheld(_) and team.outlook != :empty)
  unplaced = state.cohort.unplaced().size

  <dialog.Dialog class="export" aria-label="Export the teams" on.close={on.close()}>
    <h2>"Export the teams"</h2>
    if unready.size + withheld.size + unplaced > 0 {
      <p class="alert warning">
        if unready.size > 0 {
          "Not ready yet: {listed(unready.map(team => team_name(team.team)))}. "
        }
        if withheld.size > 0 {
          "Regular time left out, since it may not suit everyone: {listed(withheld.map(team => team_name(team.team)))}. "
        }
        if unplaced > 0 {
          "{unplaced.with_noun("student has", "students have")} no team."
        }
      </p>
    }
    <pre tabindex="0">{handout.message(state.cohort)}</pre>
    <p class="muted audience">
      "This message is for the class. The CSV file is for you, since its Notes can name pairs."
    </p>
    <footer>
      <button class="ghost" on.click={on.close()}>"Close"</button>
      <button on.click={download()}><Icon name={icons.download}/>"Download CSV"</button>
      <button class="primary" autofocus on.click={copy_message()}>
        <Icon name={icons.clipboard}/>"Copy text"
      </button>
    </footer>
  </dialog.Dialog>
}
