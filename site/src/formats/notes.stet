// The preview's notes, which tell the instructor what to check before she adds a paste.
import ../rules/cohort { Cohort }
import ../rules/student { Student }
import ../rules/words { listed }
import ./class_list { addresses_in }
import ./intake { Finding }
import ./matching
import ./survey { Response, Sheet }

// A long list scrolls. So namesakes come first, since she won't be asked about them again, and
// rankings last, since there may be a note for every student.
pub fn on_paste(
  sheet: Sheet,
  rows: [Response],
  list_text: Str,
  findings: [Finding],
  earlier: [Student],
  cohort: Cohort,
) -> List<Text> {
  on_namesakes(earlier, cohort.students[earlier.size..])
    + on_left_out_columns(sheet)
    + on_missing_hours(sheet, rows)
    + on_slots_in_doubt(sheet)
    + on_crowded_lines(list_text)
    + findings.map(on_finding)
    + on_corrections(cohort, rows)
    + on_rankings(rows)
}

// A column that's left out may be why the rows are refused.
pub fn on_refusal(sheet: Sheet) -> List<Text> { on_left_out_columns(sheet) }

fn on_namesakes(earlier: [Student], newcomers: [Student]) -> List<Text> {
  matching.namesakes_with_hours(earlier, newcomers).map(one => {
    "This adds another {one.name}, and {one.name} ({one.address() else "no email"}) already has hours. Check whose hours those are."
  })
}

fn on_left_out_columns(sheet: Sheet) -> List<Text> {
  sheet.columns.filter(column => column.purpose == :ignored).filter_map(column => {
    label = (try column.may_be_anothers).label
    "“{column.name}” is left out, since it may not be the student's own {label.lower_ascii()}. If it is, set that column to {label}."
  })
}

fn on_missing_hours(sheet: Sheet, rows: [Response]) -> List<Text> {
  if rows.is_empty() or sheet.columns.any(column => column.purpose == :hours) { return [] }
  ["No column is being read as free hours."]
}

fn on_slots_in_doubt(sheet: Sheet) -> List<Text> {
  sheet.slots_in_doubt.map(at => {
    "Add am or pm to the heading “{sheet.columns[at].heading}”. Until then, whoever ticked it is marked unknown."
  })
}

// A line with several addresses may have several students on it.
fn on_crowded_lines(list_text: Str) -> List<Text> {
  var notes = List<Text>()
  for at, line in list_text.lines() {
    count = addresses_in(line).size
    if count > 1 {
      notes.push(
        "Line {at + 1} of the class list has {count} emails, and only the first is read. Give each student a line."
      )
    }
  }

  notes
}

pub fn on_finding(finding: Finding) -> Text {
  match finding {
    :unknown(name, reason) => "{name} is marked unknown. {reason}"
    :repeated(name) =>
      "{name} is there twice, so the later row counts. If they're two people, give their emails."
    :shared_address(email) =>
      "Several students have the email {email}, so a row with it was left out."
    :shared_name(name, email) =>
      "Several students are called {name}, so a row with {email else "no email"} was left out."
    :unclaimed_hours(name) => "Several students are called {name}, so the one with no email is kept apart. Give those answers to the right student, and then remove that one."
  }
}

fn on_corrections(cohort: Cohort, rows: [Response]) -> List<Text> {
  names = intake.overruling(cohort, rows).map(student => student.name)
  if names.is_empty() { return [] }
  [
    "Hours that differ from the answer are kept as your corrections, for {listed(names)}. Check any that you didn't make.",
  ]
}

fn on_rankings(rows: [Response]) -> List<Text> {
  rows.filter(row => not row.unplaced.is_empty()).map(row => {
    "{row.name}'s topics leave out what can't be ranked: {listed(row.unplaced)}."
  })
}
