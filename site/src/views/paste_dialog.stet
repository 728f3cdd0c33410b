// Where survey answers are pasted. It shows how they were read before anything is added.
import uploads
import extra/data_table
import widgets/dialog
import ../formats/columns { Column, Purpose }
import ../formats/paste { Paste }
import ../formats/rivals { Rivals }
import ../formats/sample
import ../rules/ratings { Ticks }
import ../rules/student { Student }
import ../state
import ./roster

const example = """
  Name, Free hours, Skills, Topics
  Ann Lee, Mon/Wed 2-4; Fri morning, Coding; Data, Bees > Maps
  """

pub var is_open = false

// This outlasts the dialog, so that a stray Escape loses nothing.
var draft = Paste {}

pub fn open() { @is_open = true }

pub fn forget_ticks() { @draft.choices.ticks = Ticks() }

fn add_to_class() {
  state.change(cohort => cohort = @draft.applied_to(cohort).cohort)
  @draft = Paste {}
  @is_open = false
}

pub view PasteDialog() {
  if not @is_open { return }
  <dialog.AlertDialog class="paste" aria-label="Paste survey answers" on.close={@is_open = false}>
    <h2>"Paste survey answers"</h2>
    <Form/>
  </dialog.AlertDialog>
}

view Form() {
  live outcome = @draft.applied_to(state.cohort)
  live changed = @outcome.cohort.students.filter(one => state.cohort.student(one.id) != one)
  live added = @outcome.cohort.students.size - state.cohort.students.size
  live asked = rivals.among(@outcome.columns)
  live is_answered = @asked.all(one => @draft.choices.has_answered(one, @outcome.columns))

  <form on.submit={add_to_class()}>
    <Sources/>
    for one in @asked { <RivalChoices asked={one} found={@outcome.columns}/> }
    <ColumnChoices found={@outcome.columns}/>
    <RatingChoices ratings={@outcome.ratings}/>
    if @outcome.problem is some(message) { <p class="alert danger" role="alert">{message}</p> }
    if not @outcome.notes.is_empty() {
      <ul class="alert warning notes">
        for at, note in @outcome.notes key at { <li>{note}</li> }
      </ul>
    }
    if not @changed.is_empty() { <Preview students={@changed}/> }
    <footer>
      <span class="count" role="status">
        "{@added} new, {@changed.size - @added} updated. "
        "Hours unknown: {@changed.count(one => one.is_unknown())}."
        if not @is_answered { <strong>" Choose which questions to read."</strong> }
      </span>
      <button type="button" on.click={@is_open = false}>"Cancel"</button>
      <button class="primary" disabled={@outcome.cohort == state.cohort or not @is_answered}>
        "Add to class"
      </button>
    </footer>
  </form>
}

view Sources() {
  var is_file_unreadable = false

  action read_file(file: File) {
    restart if running

    text = await Files.read_text(file)
    @is_file_unreadable = text is none
    @draft.answers = text else return
  }

  <div class="sources">
    <uploads.DropZone on.files={for file in value { read_file(file) }}>
      <label>
        "Survey answers"
        <textarea
          aria-label="Survey answers"
          wrap="off"
          placeholder={example}
          value={edit @draft.answers}
        ></textarea>
        <small>
          "Copy the rows from your spreadsheet, with their headings. Pasting again later adds late answers, and keeps your teams."
        </small>
      </label>
      <div class="row">
        <uploads.FileButton
          class="small"
          accept=".csv,.tsv,.txt"
          multiple={false}
          on.files={for file in value { read_file(file) }}
        >
          "Open a CSV file"
        </uploads.FileButton>
        if @draft.answers.is_blank() {
          <button type="button" class="small ghost" on.click={@draft.answers = sample.answers}>
            "Show an example"
          </button>
        }
        if @is_file_unreadable {
          <small class="danger" role="alert">"Save that file as CSV (UTF-8) first."</small>
        }
      </div>
    </uploads.DropZone>
    <label>
      "Class list (optional)"
      <textarea
        aria-label="Class list"
        placeholder="One name on each line"
        value={edit @draft.class_list}
      ></textarea>
      <small>"Anyone here who skipped the survey is added as unknown."</small>
    </label>
  </div>
}

view RivalChoices(asked: Rivals, found: [Column]) {
  being_read = asked.being_read(found)
  is_answered = @draft.choices.has_answered(asked, found)
  is_lone = asked.questions.size == 1

  <fieldset class="rivals" class.unanswered={not is_answered}>
    <legend>
      if is_lone {
        "This question speaks of meeting, but may ask for busy hours. Read it as free hours?"
      } else {
        "These questions all look like {asked.kind.label.lower_ascii()}. Which should be read?"
      }
    </legend>
    for at, question in asked.questions key at {
      <label>
        <input
          type="checkbox"
          checked={being_read.has(question)}
          on.change={@draft.choices.pick(asked, question, checked, found)}
        />
        {question_label(asked.columns_of(question, found))}
      </label>
    }
    <label>
      <input
        type="checkbox"
        checked={is_answered and being_read.is_empty()}
        on.change={@draft.choices.pick_none(asked, checked, found)}
      />
      if is_lone { "Don't read it" } else { "None of these" }
    </label>
  </fieldset>
}

fn question_label(parts: [Column]) -> Text {
  if parts is [only] { return only.heading }
  in_use = parts.count(column => column.purpose == column.guess)
  share = if 0 < in_use < parts.size { "{in_use} of " } else { "" }
  "{parts[0].heading} … {parts[parts.size - 1].heading} ({share}{parts.size} columns)"
}

view ColumnChoices(found: [Column]) {
  if found.is_empty() { return }
  <fieldset class="choices">
    <legend>"How each column is read"</legend>
    for at, column in found key at {
      <label>
        <span title={column.name}>{column.name}</span>
        <select
          data-tip={column.name}
          value={column.purpose}
          on.change={@draft.choices.corrections[column.name] = value}
        >
          for purpose in Purpose.all { <option value={purpose.name}>{purpose.label}</option> }
        </select>
      </label>
    }
  </fieldset>
}

view RatingChoices(ratings: [Text]) {
  live ticks = @draft.choices.ticks.over(state.cohort.ticks)

  if ratings.is_empty() { return }
  <fieldset class="ratings">
    <legend>"Which answers give a student the skill?"</legend>
    for rating in ratings {
      <label>
        <input
          type="checkbox"
          checked={@ticks.has(rating)}
          on.change={@draft.choices.ticks.set(rating, checked)}
        />
        {rating}
      </label>
    }
  </fieldset>
}

view Preview(students: [Student]) {
  live rows = students.map(roster.row_for)
  live shown = roster.columns.filter(column => column.field != "team")
  live table = data_table.table(@rows, row => "{row.id}", @shown, is_paged: false)

  <data_table.Table table={@table} label="As they were read" style.max-height="18rem"/>
}
