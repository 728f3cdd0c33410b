// Adds responses to a class, and matches each to the student who gave it.
import unicode
import ../rules/cohort { Cohort }
import ../rules/skills
import ../rules/student { Address, Student }
import ../rules/topics
import ../rules/week { Week }
import ../rules/words { distinct }
import ./matching { could_be_mistaken, fits_several, identifies, is_match, matches, shares_address }
import ./survey { Response }
import ./written_hours { is_corrected, wrote }

part proofs/intake

// Something that the instructor should check. notes.stet puts it into words.
pub type Finding =
  | unknown(name: Text, reason: Text)
  // Two rows went to one student.
  | repeated(name: Text)
  // In these two, a row fits several students, and is left out.
  | shared_address(Address)
  | shared_name(name: Text, email: Address?)
  // A student has hours but no address, and may be either of two namesakes.
  | unclaimed_hours(name: Text)

// `later` has the rows that will be added next, which may show that a name is shared.
pub fn add(edit cohort: Cohort, responses: [Response], later: [Response] = []) -> List<Finding> {
  claim leaves_others_alone(old cohort.students, cohort.students, responses)
  claim invents_no_hours(old cohort.students, cohort.students, responses)
  claim takes_every_row(old cohort.students, cohort.students, responses)
  claim keeps_identities(old cohort.students, cohort.students)
  claim cohort.teams == old cohort.teams and cohort.needs == old cohort.needs
  claim cohort.pairs == old cohort.pairs and identical(cohort.ticks, old cohort.ticks)

  before = copy cohort.students
  var findings = enroll_namesakes(edit cohort, responses + later), seen = Set<Int>()
  for at, response in responses {
    // The claims hold of the rows so far.
    invariant leaves_others_alone(before, cohort.students, responses[..at])
    invariant invents_no_hours(before, cohort.students, responses[..at])
    invariant takes_every_row(before, cohort.students, responses[..at])
    invariant keeps_identities(before, cohort.students)

    spec so_far = cohort.students
    added = add_one(edit cohort, response, before)
    proof one_more_row(before, so_far, cohort.students, responses[..at], response)
    student = added else {
      findings.push(why_left_out(cohort, response))
      continue
    }

    if seen.has(student.id) { findings.push(:repeated(student.name)) }

    seen.add(student.id)
    if student.is_unknown() and response.hours?.reading.why_unknown() is some(reason) {
      findings.push(:unknown(student.name, reason))
    }
  }

  findings
}

fn why_left_out(cohort: Cohort, row: Response) -> Finding {
  if row.email is some(email) and matches(cohort, row).any(one => one.address() is not none) {
    return :shared_address(email)
  }

  :shared_name(row.name, row.email)
}

// Namesakes are enrolled before any row is given out, so that hours with no address go to neither,
// whatever the rows' order.
fn enroll_namesakes(edit cohort: Cohort, rows: [Response]) -> List<Finding> {
  claim only_adds_unknowns(old cohort.students, cohort.students)

  var findings = List<Finding>()
  for row in rows {
    if not could_be_mistaken(cohort, row, rows) { continue }
    for found in matches(cohort, row) { findings.push(:unclaimed_hours(found.name)) }

    cohort.enroll(Student { id: 0, name: row.name, email: row.email else "" })
  }

  distinct(findings)
}

spec fn only_adds_unknowns(before: [Student], after: [Student]) -> Bool {
  after.size >= before.size and every i, now in after {
    if i < before.size { now == before[i] } else { now.hours is none }
  }
}

// Everyone keeps their name, team and lock, and those whom no row matches aren't changed at all.
pub spec fn leaves_others_alone(before: [Student], after: [Student], rows: [Response]) -> Bool {
  after.size >= before.size and every i, was in before {
    (after[i].id, after[i].name, after[i].team, after[i].is_locked)
        == (was.id, was.name, was.team, was.is_locked)
      and (after[i] == was or any row in rows { is_match(was, row) })
  }
}

// Everyone's hours are as they were, which for a newcomer is unknown, or come from a row of their
// own.
pub spec fn invents_no_hours(before: [Student], after: [Student], rows: [Response]) -> Bool {
  every i, now in after {
    now.hours == (if i < before.size { before[i].hours } else { none })
      or any row in rows { row.hours is not none and has_taken(now, row, before) }
  }
}

// Each row reaches a student, unless it fits several, and only a later answer of theirs overrules
// it.
pub spec fn takes_every_row(before: [Student], after: [Student], rows: [Response]) -> Bool {
  every at, row in rows {
    fits_several(row, after) or any now in after {
      identifies(row, now)
        and (has_taken(now, row, before) or any later in at + 1..rows.size {
          rows[later].hours is not none and identifies(rows[later], now)
        })
    }
  }
}

// A row that has been taken, or left out, would still point to the same people.
pub spec fn keeps_identities(before: [Student], after: [Student]) -> Bool {
  after.size >= before.size
    and (every row: Response { not fits_several(row, before) or fits_several(row, after) })
    and every i, was in before {
      after[i].id == was.id
        and every row: Response { not identifies(row, was) or identifies(row, after[i]) }
    }
}

// Gives a row to its student, who may be new, and returns them as they now are. It returns none if
// the row could belong to several. `before` is the class as it was before the paste.
fn add_one(edit cohort: Cohort, row: Response, before: [Student]) -> Student? {
  claim (result is none) == (matches(old cohort, row).size > 1)
  claim if result is none { identical(cohort, old cohort) }
  claim if result is some(student) {
    cohort.students.has(student) and has_taken(student, row, before)
  }

  claim keeps_identities(old cohort.students, cohort.students)
  claim is_one_step(before, old cohort.students, cohort.students, row)

  // Nobody else is changed or added.
  claim cohort.students.size >= old cohort.students.size
  claim every i, now in cohort.students {
    match (old cohort.students).get(i) {
      some(was) =>
        now == was or (result == now and is_match(was, row) and is_updated(was, now, row))
      none => result == now
        and now.team is none
        and (row.hours is not none or now.hours is none)
        and not any was in old cohort.students { is_match(was, row) }
    }
  }

  found = try find_or_enroll(edit cohort, row)
  var student = updated(found, row, cohort)

  // Pasting the same answer again mustn't undo the instructor's correction of it.
  if row.hours is not none
      and before.first_where(one => one.id == found.id) is some(was)
      and has_correction_of(was, row) {
    student.hours = was.hours
  }

  cohort.revise(student)
  proof update_keeps_identities(old cohort.students, cohort.students, row)
  student
}

fn find_or_enroll(edit cohort: Cohort, row: Response) -> Student? {
  match matches(cohort, row) {
    [] => {
      cohort.enroll(Student { id: 0, name: row.name, email: row.email else "" })
      cohort.students.last()
    }
    [found] => found
    else => none
  }
}

// What a row leaves as it was, even in its own student.
spec fn is_updated(was: Student, now: Student, row: Response) -> Bool {
  (now.id, now.name, now.team, now.is_locked) == (was.id, was.name, was.team, was.is_locked)
    and now.email == (row.email else was.email)
    and (row.hours is not none or now.hours == was.hours)
}

// The row is this student's, and unless it skipped the question, they have the hours that it gives.
pub spec fn has_taken(student: Student, row: Response, before: [Student]) -> Bool {
  identifies(row, student)
    and (row.hours is none or student.hours == hours_given(row, student.id, before))
}

pub spec fn hours_given(row: Response, id: Int, before: [Student]) -> Week? {
  if before.first_where(one => one.id == id) is some(was) and has_correction_of(was, row) {
    return was.hours
  }

  (try row.hours).reading.week()
}

// Whether the student gave this very answer before, and the instructor has changed their hours
// since.
pub fn has_correction_of(student: Student, row: Response) -> Bool {
  spec gave_it = row.hours is some(given)
    and any wording in given.wordings { wrote(student, wording) }
  claim result == (gave_it and student.hours != written_hours.gives(student.written_hours))

  answer = row.hours else return false
  answer.wordings.any(wording => wrote(student, wording)) and is_corrected(student)
}

// The students whose hours overrule their answer in these rows. Hours that an older version of the
// page misread look just like a correction, so the instructor is told.
pub fn overruling(cohort: Cohort, rows: [Response]) -> List<Student> {
  cohort.students.filter(is_corrected).filter(one => {
    rows.any(row => has_correction_of(one, row) and matches(cohort, row).has(one))
  })
}

// A blank answer leaves the earlier one as it was.
fn updated(take student: Student, response: Response, cohort: Cohort) -> Student {
  // Skipping the question about hours never gives anyone hours.
  claim if response.hours is none { result.hours == old student.hours }

  // An answer is saved beside its hours, which don't look like a correction if it reads back.
  claim if response.hours is some(answer) {
    result.hours == answer.reading.week()
      and result.written_hours == answer.written
      and (is_corrected(result) != answer.reads_back())
  }

  claim is_updated(old student, result, response)

  if response.email is some(email) { student.email = email }
  if response.skills is some(given) { student.skills = respelled(given, skills.in_class(cohort)) }

  if not response.topics.is_empty() {
    student.topics = respelled(response.topics, topics.in_class(cohort))
  }

  if response.hours is some(answer) {
    student.hours = answer.reading.week()
    student.written_hours = answer.written
  }

  student
}

// Spells each name as the class already does, so that "python" and "Python" are one skill.
pub fn respelled(names: [Text], known: [Text]) -> List<Text> {
  distinct(names.map(name => {
    wanted = unicode.name_key(name)
    (known + names).first_where(other => unicode.name_key(other) == wanted) else name
  }))
}
