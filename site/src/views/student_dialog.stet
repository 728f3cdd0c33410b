// One student's answers, to read or correct, and the teams that would suit them.
import widgets/dialog
import ../formats/hours
import ../rules/advice
import ../rules/cohort { team_name }
import ../rules/exchange { safe_for }
import ../rules/skills
import ../rules/student { Student }
import ../rules/topics
import ../state
import ./name_picker { NamePicker }
import ./suggestion { Suggestion, ruled_out }
import ./week_grid { WeekGrid, frame_for, shaded }

const most_suggestions = 4

var shown: Int? = none

pub fn open(id: Int) { @shown = id }

fn close() { @shown = none }

// Another tab may remove the student, and a newcomer may then be given their id.
task close_once_gone {
  run while @shown is some(id) and state.cohort.student(id) is none

  close()
}

pub view StudentDialog() {
  student = state.cohort.student(@shown else return) else return

  <dialog.AlertDialog class="student" aria-label={student.name} on.close={close()}>
    <h2 tabindex="-1" autofocus>{student.name}</h2>
    // The form starts over if another tab changes this student, so it can't save stale hours.
    <Form key={student} student={student}/>
  </dialog.AlertDialog>
}

view Form(student: Student) {
  var draft = student
  var hours_text = student.hours.map(hours.week_text) else ""

  live problem = hours.problem_with(@hours_text)
  live revised = Student {
    ..@draft,
    name: @draft.name.trim(),
    email: @draft.email.trim(),
    hours: hours.if_readable(@hours_text),
  }

  live can_save = @problem is none and not @draft.name.is_blank()

  fn save() {
    if not @can_save { return }
    state.change(cohort => {
      cohort.revise(@revised)
      cohort.place(student.id, @revised.team)
    })

    close()
  }

  fn remove() {
    state.change(cohort => cohort.remove_student(student.id))
    close()
  }

  <form on.submit={save()}>
    <div class="halves">
      <div class="stack">
        <WeekGrid
          blocks={shaded(@revised.hours?.spans() else [], :free)}
          frame={frame_for([@revised])}
          label="Their week"
          is_team={false}
        />
        <HoursField text={edit @hours_text} problem={@problem} written={student.written_hours}/>
      </div>
      <Details draft={edit @draft}/>
    </div>
    // A suggestion goes by the saved answers, so it's withdrawn once they've been edited.
    if @revised == student { <Suits student={student}/> }
    <footer>
      <button type="button" class="danger ghost remove" on.click={remove()}>
        "Remove from class"
      </button>
      <button type="button" on.click={close()}>"Cancel"</button>
      <button class="primary" disabled={not @can_save}>"Save"</button>
    </footer>
  </form>
}

view HoursField(edit text: Text, problem: Text?, written: Str) {
  <label>
    "Free hours"
    <textarea
      aria-label="Free hours"
      aria-invalid={problem is not none}
      placeholder="Unknown"
      value={edit @text}
    ></textarea>
    if problem is some(reason) {
      <small class="danger" role="alert">{reason}</small>
    } else {
      <small>"Write them like “Mon, Wed 2-4; Fri morning”. Blank means unknown."</small>
    }
  </label>
  if not written.is_empty() {
    <p class="written">"They wrote: “{written}”"</p>
  }
}

view Details(edit draft: Student) {
  <div class="stack">
    <div class="pair">
      <label>"Name" <input value={edit @draft.name}/></label>
      <label>
        "Team"
        <select value={edit @draft.team}>
          <option value="">"No team"</option>
          for team in state.cohort.teams { <option value="{team.id}">{team_name(team.id)}</option> }
        </select>
      </label>
    </div>
    <label>"Email" <input inputmode="email" value={edit @draft.email}/></label>
    <NamePicker
      label="Skills"
      chosen={@draft.skills}
      known={skills.in_class(state.cohort)}
      on.change={@draft.skills = value}
    />
    <NamePicker
      label="Topics, favorite first"
      chosen={@draft.topics}
      known={topics.in_class(state.cohort)}
      on.change={@draft.topics = value}
    />
  </div>
}

view Suits(student: Student) {
  live offers = advice.for_student(state.cohort, student)

  <section class="suits">
    <h3>"Teams that would suit"</h3>
    if student.is_unknown() {
      <p class="muted">"None can be suggested until their hours are known."</p>
    } else if @offers.is_empty() and not safe_for(state.cohort, student).is_empty() {
      <p class="muted">{ruled_out}</p>
    } else if @offers.is_empty() {
      <p class="muted">"No move or swap leaves the teams within size and with a time to meet."</p>
    }
    for exchange in @offers[..min(@offers.size, most_suggestions)] key exchange.to {
      <Suggestion exchange={exchange} on.made={close()}/>
    }
  </section>
}
