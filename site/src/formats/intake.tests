import ./class_list
import ./helpers { hours_of }
import ./hours
import ./notes { on_finding }
import ./sample

fn paste(edit cohort: Cohort, rows: [Str]) -> List<Text> {
  add(edit cohort, survey.read_sheet("Name,Email,Free,Skills\n{rows.join("\n")}").responses())
    .map(on_finding)
}

test "hours that were skipped or can't be read are unknown" {
  var cohort = Cohort()
  notes = paste(edit cohort, ["Ann,,Mon 2-4", "Bo", "Cy,,Mon maybe", "Di,,none"])
  expect add(edit cohort, class_list.read("ann\nEd")).is_empty()
  expect cohort.students.map(hours_of) == ["Mon 2–4 pm", "unknown", "unknown", "none", "unknown"]
  expect notes == ["Cy is marked unknown. “maybe” isn't a day or a time."]
}

test "a late answer finds its student, who stays on their team" {
  var cohort = sample.draft()
  _ = paste(edit cohort, [`"whitfield, sam",,Tue 1-3,"coding, CODING, Maps"`])
  sam = cohort.members(5)[2]
  expect cohort.students.size == 27 and sam.name == "Sam Whitfield"
  expect sam.hours == hours.parse("Tue 1-3") and sam.skills == ["Coding", "Maps"]
}

test "new hours replace the old ones, even if they can't be read" {
  var cohort = Cohort()
  _ = paste(edit cohort, ["Ann,,Mon 2-4", "Bo,,Mon 2-4"])
  _ = paste(edit cohort, ["Ann,,Tue 2-4", "Bo,,not Mondays now"])
  expect cohort.students.map(hours_of) == ["Tue 2–4 pm", "unknown"]
}

test "pasting an unreadable answer again keeps the instructor's correction" {
  var cohort = Cohort()
  _ = paste(edit cohort, ["Ann,,Mon 7-9"])
  cohort.revise(Student { ..cohort.students[0], hours: hours.parse("Mon 7-9pm") })
  expect paste(edit cohort, ["Ann,,Mon 7-9"]).is_empty()
  expect cohort.students.map(hours_of) == ["Mon 7–9 pm"]
}

test "pasting the whole sheet again doesn't bring back hours that she took away" {
  var cohort = Cohort()
  rows = ["Ann,,Fri 9-5", "Ann,,Mon 9-5"]
  _ = paste(edit cohort, rows)
  cohort.revise(Student { ..cohort.students[0], hours: hours.parse("Mon 2-4") })
  _ = paste(edit cohort, rows)
  expect cohort.students.map(hours_of) == ["Mon 2–4 pm"]
}

test "namesakes are told apart by email, and never guessed between" {
  var cohort = Cohort()
  notes =
    paste(edit cohort, ["Al,a@x.edu,Mon 2-4", "Al,b@x.edu", "Al,,Fri 2-4", "Alan,A@x.edu,Tue 2-4"])
  expect cohort.students.map(one => "{one.name} {hours_of(one)}") == ["Al Tue 2–4 pm", "Al unknown"]
  expect notes.size == 2
    and notes[0].starts_with("Several")
    and notes[1].starts_with("Al is there twice")
}

test "she's told if a class list has two students who could have given one answer" {
  var cohort = Cohort()
  _ = paste(edit cohort, ["Al,,Mon 2-4", "Bo,,Tue 2-4"])
  listed = class_list.read("Al <a@x.edu>\nAl <b@x.edu>\nBo <bo@x.edu>")
  expect add(edit cohort, listed).map(on_finding) == [
    "Several students are called Al, so the one with no email is kept apart. Give those answers to the right student, and then remove that one.",
  ]
  expect cohort.students.map(hours_of) == ["Mon 2–4 pm", "Tue 2–4 pm", "unknown", "unknown"]
  expect add(edit cohort, listed).is_empty()
}

// Cells with the same mailbox are one address, and those with none aren't addresses.
table EmailCell | text: Str   | mailbox: Int? {
  blank         | ""          | none
  anonymous     | "anonymous" | none
  not_given     | "n/a"       | none
  no_at_sign    | "a.x.edu"   | none
  address       | "a@x.edu"   | 1
  capitals      | "A@X.edu"   | 1
  other_address | "b@x.edu"   | 2
}

test "rows with different names are one student just when they share an address" (
  cells: List<EmailCell>,
) {
  rows = List.filled_by(cells.size, at => "Student {at},{cells[at].text},,Skill {at}")

  // A student has the name in their first row, and the skill in their last.
  var expected = List<Text>()
  for at, cell in cells {
    own = List
      .filled_by(cells.size, row => row)
      .filter(row => row == at or (cell.mailbox is not none and cells[row].mailbox == cell.mailbox))
    if own[0] == at { expected.push("Student {at}: Skill {own[own.size - 1]}") }
  }

  var cohort = Cohort()
  for _ in 0..2 {
    _ = paste(edit cohort, rows)
    expect cohort.students.map(one => "{one.name}: {one.skills.join(", ")}") == expected
  }
}

test "the note about a row that's left out says what its students have in common" {
  var cohort = Cohort()
  for name in ["Ann", "Bo"] { cohort.enroll(Student { id: 0, name, email: "a@x.edu" }) }
  expect paste(edit cohort, ["Ann,a@x.edu,Mon 2-4"])
    == ["Several students have the email a@x.edu, so a row with it was left out."]
}

test "whatever two students share, the note about a row that fits both is true" {
  var cohort = Cohort()
  cohort.enroll(Student { id: 0, name: "Al", email: each("", "a@x.edu") })
  cohort.enroll(Student { id: 0, name: each("Al", "Bo"), email: each("", "a@x.edu", "b@x.edu") })
  email = each("", "a@x.edu")
  notes = paste(edit cohort, ["Al,{email},Mon 2-4"])
  expect notes.size == if cohort.students.all(one => one.is_unknown()) { 1 } else { 0 }
  for note in notes {
    is_email_shared = email != "" and cohort.students.all(one => one.email == email)
    expect note.contains("have the email") == is_email_shared
    expect note.contains("are called Al") == not is_email_shared
    expect note.contains(if email == "" { "no email" } else { email })
  }
}
