// The teams as they're exported: a message for the class, and a spreadsheet for the instructor.
import csv
import ../rules/cohort { Cohort, team_name }
import ../rules/standing { Standing }
import ../rules/student { Student }
import ../rules/topics
import ./hours { span_text }
import ./troubles

data Entry { team: Standing, topic: Text }

// Empty teams are left out.
fn entries(cohort: Cohort) -> List<Entry> {
  assigned = topics.assign(cohort)
  var found = List<Entry>()
  for at, team in standing.of_all(cohort) {
    if team.outlook != :empty {
      found.push(Entry { team, topic: assigned[at] else "No topic yet" })
    }
  }

  found
}

// The card lists these too, so that it always agrees with the exports.
pub fn listed_times(team: Standing) -> List<Text> {
  team.times.map(span => {
    if team.regular == :listed(span) { "{span_text(span)} (regular)" } else { span_text(span) }
  })
}

fn times_text(team: Standing) -> Text {
  if team.outlook == :waiting { return "none until everyone's hours are known" }
  if team.times.is_empty() { return "none that everyone shares" }
  listed_times(team).join("; ")
}

// The class will read this, so it says nothing of locks, of pairs, or of whose schedule is in the
// way.
pub fn message(cohort: Cohort) -> Text {
  var parts = entries(cohort).map(entry => {
    heading = "{team_name(entry.team.team)}: {entry.topic}"
    "{heading}\nBest times: {times_text(entry.team)}\n{bullets(entry.team.members)}"
  })

  if not cohort.unplaced().is_empty() {
    parts.push("Not on a team yet\n{bullets(cohort.unplaced())}")
  }

  parts.join("\n")
}

fn bullets(students: [Student]) -> Text {
  var text = ""
  for student in students {
    text += "- {student.name}"
    if student.address() is some(address) { text += " <{address}>" }
    text += if student.is_unknown() { " (hours unknown)\n" } else { "\n" }
  }

  text
}

// There's a row for each student. Excel needs the mark at the start to read accents.
pub fn spreadsheet(cohort: Cohort) -> Text {
  var writer = csv.Writer.for_people(',')
  writer.write_row(["Team", "Student", "Email", "Topic", "Best times", "Notes"])
  for entry in entries(cohort) {
    (name, times, notes) =
      (team_name(entry.team.team), times_text(entry.team), troubles.of(entry.team).join(" "))
    for member in entry.team.members {
      writer.write_row([name, member.name, member.address() else "", entry.topic, times, notes])
    }
  }

  for student in cohort.unplaced() {
    notes = if student.is_unknown() { "Hours are unknown." } else { "" }
    writer.write_row(["No team", student.name, student.address() else "", "", "", notes])
  }

  "\u{feff}{writer.take_text()}"
}
