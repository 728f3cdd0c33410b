import ../rules/helpers { names }
import ./sample

fn paste(edit cohort: Cohort, rows: [Str]) -> List<Text> {
  add(edit cohort, survey.read_sheet("Name,Email,Free,Skills\n{rows.join("\n")}").responses())
}

fn hours_of(cohort: Cohort) -> List<Text> {
  cohort.students.map(student => student.hours.map(hours.week_text) else "unknown")
}

test "hours that were skipped or can't be read are unknown" {
  var cohort = Cohort()
  notes = paste(edit cohort, ["Ann,,Mon 2-4", "Bo", "Cy,,Mon maybe", "Di,,none"])
  expect add(edit cohort, survey.read_class_list("ann\nEd")).is_empty()
  expect hours_of(cohort) == ["Mon 2–4 pm", "unknown", "unknown", "none", "unknown"]
  expect notes == ["Cy is marked unknown. “maybe” isn't a day or a time."]
}

test "a late answer finds its student, who stays on their team" {
  var cohort = sample.draft()
  _ = paste(edit cohort, [`"whitfield, sam",,Tue 1-3,"coding, CODING, Maps"`])
  sam = cohort.members(5)[2]
  expect cohort.students.size == 27 and sam.name == "Sam Whitfield"
  expect sam.hours == hours.parse("Tue 1-3") and sam.skills == ["Coding", "Maps"]
}

test "new hours replace the old ones, even if they can't be read" {
  var cohort = Cohort()
  _ = paste(edit cohort, ["Ann,,Mon 2-4", "Bo,,Mon 2-4"])
  _ = paste(edit cohort, ["Ann,,Tue 2-4", "Bo,,not Mondays now"])
  expect hours_of(cohort) == ["Tue 2–4 pm", "unknown"]
}

test "pasting an unreadable answer again keeps the instructor's correction" {
  var cohort = Cohort()
  _ = paste(edit cohort, ["Ann,,Mon 7-9"])
  cohort.revise(Student { ..cohort.students[0], hours: hours.parse("Mon 7-9pm") })
  expect paste(edit cohort, ["Ann,,Mon 7-9"]).is_empty()
  expect hours_of(cohort) == ["Mon 7–9 pm"]
}

test "pasting the whole sheet again doesn't bring back hours that she took away" {
  var cohort = Cohort()
  rows = ["Ann,,Fri 9-5", "Ann,,Mon 9-5"]
  _ = paste(edit cohort, rows)
  cohort.revise(Student { ..cohort.students[0], hours: hours.parse("Mon 2-4") })
  _ = paste(edit cohort, rows)
  expect hours_of(cohort) == ["Mon 2–4 pm"]
}

test "namesakes are told apart by email, and never guessed between" {
  var cohort = Cohort()
  notes =
    paste(edit cohort, ["Al,a@x.edu,Mon 2-4", "Al,b@x.edu", "Al,,Fri 2-4", "Alan,A@x.edu,Tue 2-4"])
  expect names(cohort.students) == "Al Al" and hours_of(cohort) == ["Tue 2–4 pm", "unknown"]
  expect notes.size == 2
    and notes[0].starts_with("Several")
    and notes[1].starts_with("Al is there twice")
}
