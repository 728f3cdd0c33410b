// The first screen, with a toy team that shows the idea.
import icons { Icon }
import ../formats/hours { span_text }
import ../rules/meetings { best_times, shared_hours }
import ../rules/student { Student }
import ../state
import ./paste_dialog
import ./week_grid { WeekGrid, frame_for, shaded }

const an_hour = 2

const cast: List<Student> = [
  Student { id: 0, name: "Ada", hours: hours.if_readable("weekdays 9-6; Sat 10-3") },
  Student { id: 1, name: "Bo", hours: hours.if_readable("MWF 11-8; TTh 9-1; Sun 1-5") },
  Student { id: 2, name: "Cy", hours: hours.if_readable("Mon-Wed 10-4; Fri 3-9") },
  Student { id: 3, name: "Dee", hours: hours.if_readable("Mon-Thu evenings; weekends 12-6") },
]

pub view Welcome() {
  if state.is_unreadable {
    <p class="alert warning" role="alert">
      "The class that was saved in this browser couldn't be read."
    </p>
  }
  <div class="welcome">
    <div class="pitch">
      <h2>"Project teams that can " <em>"really meet."</em></h2>
      <p>
        "Paste your class survey, and see whether each team has the skills it needs and an hour when everyone is free."
      </p>
      <div class="row">
        <button class="primary" on.click={paste_dialog.open()}>
          <Icon name={icons.clipboard_paste}/>"Paste your survey"
        </button>
        <button on.click={state.open_sample()}>"Try a sample class"</button>
      </div>
      <small>"Your students' answers stay in this browser."</small>
    </div>
    <ToyTeam/>
    <ol class="steps">
      <li>
        <b>"Ask three questions"</b>
        "When are you free? What are your skills? Which topics do you like best? Any form that gives a spreadsheet will do."
      </li>
      <li>
        <b>"Move students about"</b>
        "Each team's week shrinks to the hours that they share. If one person is in the way, you're shown who, and where they'd fit."
      </li>
      <li>
        <b>"Send out the teams"</b>
        "Each has a topic and its best times. Whoever skipped the survey is marked unknown, and is never assumed to be free."
      </li>
    </ol>
  </div>
}

view ToyTeam() {
  var is_in = [true, true, false, false]
  live members = cast.filter(student => @is_in[student.id])
  live best = best_times(@members, an_hour).first()

  <div class="toy">
    <fieldset class="row">
      <legend>"Add someone, and watch the shared hours shrink"</legend>
      for student in cast {
        <label><input type="checkbox" checked={edit @is_in[student.id]}/>{student.name}</label>
      }
    </fieldset>
    <WeekGrid
      blocks={shaded(shared_hours(@members).spans(), :free)}
      frame={frame_for(cast)}
      label="The hours that they share"
    />
    <p role="status" class.danger={@best is none}>
      if @best is some(span) { "Best time: {span_text(span)}" } else { "There's no time to meet." }
    </p>
  </div>
}
