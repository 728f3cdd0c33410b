import ./class_list
import ./helpers { add_rows, hours_of, pasted }
import ./intake
import ./notes { on_finding }
import ./paste { Paste }

// Cells with the same mailbox are one address, and those with none aren't addresses.
table EmailCell | text: Str   | mailbox: Int? {
  blank         | ""          | none
  anonymous     | "anonymous" | none
  not_given     | "n/a"       | none
  no_at_sign    | "a.x.edu"   | none
  address       | "a@x.edu"   | 1
  capitals      | "A@X.edu"   | 1
  other_address | "b@x.edu"   | 2
}

test "rows with different names are one student just when they share an address" (
  cells: List<EmailCell>,
) {
  rows = List.filled_by(cells.size, at => "Student {at},{cells[at].text},,Skill {at}")

  // A student has the name in their first row, and the skill in their last.
  var expected = List<Text>()
  for at, cell in cells {
    own = List
      .filled_by(cells.size, row => row)
      .filter(row => row == at or (cell.mailbox is not none and cells[row].mailbox == cell.mailbox))
    if own[0] == at { expected.push("Student {at}: Skill {own[own.size - 1]}") }
  }

  var cohort = Cohort()
  for _ in 0..2 {
    _ = add_rows(edit cohort, rows)
    expect cohort.students.map(one => "{one.name}: {one.skills.join(", ")}") == expected
  }
}

test "a student whom she has renamed is added afresh, unless they have an address" {
  email = each("", "ann@x.edu")
  draft = Paste { answers: "Name,Email\nAnn,{email}" }
  var cohort = draft.applied_to(Cohort()).cohort
  cohort.revise(Student { ..cohort.students[0], name: "Anne" })
  expect draft.applied_to(cohort).cohort.students.size == if email == "" { 2 } else { 1 }
}

test "namesakes are told apart by email, and never guessed between" {
  var cohort = Cohort()
  notes = add_rows(edit cohort, [
    "Al,a@x.edu,Mon 2-4",
    "Al,b@x.edu",
    "Al,,Fri 2-4",
    "Alan,A@x.edu,Tue 2-4",
  ])
  expect cohort.students.map(one => "{one.name} {hours_of(one)}") == ["Al Tue 2–4 pm", "Al unknown"]
  expect notes.size == 2
    and notes[0].starts_with("Several")
    and notes[1].starts_with("Al is there twice")
}

test "an answer with no email goes to neither of two namesakes" {
  draft = Paste { answers: "Name,Free\nAl,Mon 2-4", class_list: "Al <a@x.edu>\nAl <b@x.edu>" }
  outcome = draft.applied_to(Cohort())
  expect outcome.cohort.students.map(one => one.is_unknown()) == [true, true]
  expect outcome.notes == ["Several students are called Al, so a row with no email was left out."]
}

test "she's told if a class list has two students who could have given one answer" {
  var cohort = Cohort()
  _ = add_rows(edit cohort, ["Al,,Mon 2-4", "Bo,,Tue 2-4"])
  listed = class_list.read("Al <a@x.edu>\nAl <b@x.edu>\nBo <bo@x.edu>")
  expect intake.add(edit cohort, listed).map(on_finding) == [
    "Several students are called Al, so the one with no email is kept apart. Give those answers to the right student, and then remove that one.",
  ]
  expect cohort.students.map(hours_of) == ["Mon 2–4 pm", "Tue 2–4 pm", "unknown", "unknown"]
  expect intake.add(edit cohort, listed).is_empty()
}

table Namesake | email: Str | free: Str {
  one          | "a@x.edu"  | "Mon 2–4 pm"
  other        | "b@x.edu"  | "Tue 2–4 pm"
  either       | ""         | "Fri 2–4 pm"
}

// Each row either answers or skips the question.
fn paste_of(rows: [(Namesake, Bool)], listed: [Namesake]) -> Paste {
  lines = rows.map(((al, answers)) => "\nAl,{al.email},{if answers { al.free } else { "" }}")
  Paste {
    answers: "Name,Email,Free{lines.join("")}",
    class_list: listed.map(al => "Al {al.email}").join("\n"),
  }
}

test "two namesakes have just the hours that came with their own addresses, in any order" (
  earlier: Bool?,
  rows: List<(Namesake, Bool)>,
  listed: List<Namesake>,
) {
  var cohort = Cohort()
  if earlier is some(answers) {
    cohort = paste_of([(:either, answers)], []).applied_to(cohort).cohort
  }

  both = [Namesake.one, :other]
  var lines = listed + both.filter(al => not rows.any(row => row.0 == al))
  if lines.size > 1 and lines.has(:either) {
    refused = paste_of(rows, lines).applied_to(cohort)
    expect refused.problem is not none and refused.cohort == cohort
    lines.retain(al => al != :either)
  }

  draft = paste_of(rows, lines)
  for _ in 0..2 {
    cohort = draft.applied_to(cohort).cohort
    for al in both {
      found = cohort.students.filter(one => one.email == al.email)
      expect found.map(hours_of) == [if rows.has((al, true)) { al.free } else { "unknown" }]
    }

    // An answer that was in the class already isn't lost, and otherwise there's no third Al.
    if earlier == true { expect hours_of(cohort.students[0]) == Namesake.either.free }
    if earlier is none { expect cohort.students.size == 2 }
  }
}

test "she's asked whose hours they are when a namesake comes later, and only then" {
  answers = "Name\tFree hours\nAl\tMon 2-4\nBo\tMon 2-4"
  first = pasted(answers, class_list: "Al a1@x.example\nBo")
  draft = Paste { class_list: "Al a2@x.example" }
  second = draft.applied_to(first.cohort)
  expect second.notes == [
    "This adds another Al, and Al (a1@x.example) already has hours. Check whose hours those are.",
  ]
  expect second.cohort.students.map(one => "{one.name} {hours_of(one)}")
    == ["Al Mon 2–4 pm", "Bo Mon 2–4 pm", "Al unknown"]
  third = draft.applied_to(second.cohort)
  expect first.notes.is_empty() and third.notes.is_empty() and third.cohort == second.cohort
}

type Pastes = List<(List<(Namesake, Bool)>, List<Namesake>)> where it.size <= 4

test "after any pastes, she's asked about just those with hours who gain a namesake" (
  pastes: Pastes,
) {
  var cohort = pasted("Name,Free\nCy,Mon 2-4").cohort
  for (rows, listed) in pastes {
    outcome = paste_of(rows, listed).applied_to(cohort)
    added = outcome.cohort.students[cohort.students.size..]
    expected =
      cohort.students.filter(one => not one.is_unknown() and added.any(new => new.name == one.name))
    asked = outcome.notes.filter(note => note.contains("whose hours"))
    expect asked.size == expected.size and outcome.notes[..asked.size] == asked
    for at, one in expected {
      expect asked[at].contains(one.name) and asked[at].contains(one.email)
    }

    cohort = outcome.cohort
  }
}

test "the note about a row that's left out says what its students have in common" {
  var cohort = Cohort()
  for name in ["Ann", "Bo"] { cohort.enroll(Student { id: 0, name, email: "a@x.edu" }) }
  expect add_rows(edit cohort, ["Ann,a@x.edu,Mon 2-4"])
    == ["Several students have the email a@x.edu, so a row with it was left out."]
}

test "whatever two students share, the note about a row that fits both is true" {
  var cohort = Cohort()
  cohort.enroll(Student { id: 0, name: "Al", email: each("", "a@x.edu") })
  cohort.enroll(Student { id: 0, name: each("Al", "Bo"), email: each("", "a@x.edu", "b@x.edu") })
  email = each("", "a@x.edu")
  notes = add_rows(edit cohort, ["Al,{email},Mon 2-4"])
  expect notes.size == if cohort.students.all(one => one.is_unknown()) { 1 } else { 0 }
  for note in notes {
    is_email_shared = email != "" and cohort.students.all(one => one.email == email)
    expect note.contains("have the email") == is_email_shared
    expect note.contains("are called Al") == not is_email_shared
    expect note.contains(if email == "" { "no email" } else { email })
  }
}
