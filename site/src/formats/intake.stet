// Adds responses to a class, and matches each to the student who gave it.
import unicode
import ../rules/cohort { Cohort }
import ../rules/skills
import ../rules/student { Student }
import ../rules/topics
import ../rules/week { Week }
import ../rules/words { distinct }
import ./hours
import ./survey { Response }

// This follows what a student wrote if they ticked a slot that's in doubt. It shows why they're
// unknown, and keeps that text from ever being read as hours.
const doubt_mark = " (a slot needs am or pm)"

// Returns a note for each thing that the instructor should check.
pub fn add(edit cohort: Cohort, responses: [Response]) -> List<Text> {
  before = copy cohort
  var notes = List<Text>(), seen = Set<Int>()
  for response in responses {
    student = add_one(edit cohort, response, before.students) else {
      notes.push(
        "Several students are called {response.name}, so a row with no email was left out."
      )
      continue
    }

    if seen.has(student.id) {
      notes.push(
        "{student.name} is there twice, so the later row counts. If they're two people, give their emails."
      )
    }

    seen.add(student.id)
    if student.is_unknown() and hours.problem_with(response.hours) is some(reason) {
      notes.push("{student.name} is marked unknown. {reason}")
    }
  }

  notes
}

// Gives a row to its student, who may be new, and returns them as they now are. It returns none if
// the row could belong to several. `before` is the class as it was before the paste.
fn add_one(edit cohort: Cohort, row: Response, before: [Student]) -> Student? {
  claim (result is none) == (matches(old cohort, row).size > 1)
  claim if result is none { identical(cohort, old cohort) }
  claim if result is some(student) {
    cohort.students.has(student) and has_taken(student, row, before)
  }

  // Nobody else is changed or added.
  claim cohort.students.size >= old cohort.students.size
  claim every i, now in cohort.students {
    match (old cohort.students).get(i) {
      some(was) =>
        now == was or (result == now and is_match(was, row) and is_updated(was, now, row))
      none => result == now
        and now.team is none
        and (row.hours != "" or now.hours is none)
        and not any was in old cohort.students { is_match(was, row) }
    }
  }

  found = try find_or_enroll(edit cohort, row)
  var student = updated(found, row, cohort)

  // Pasting the same answer again mustn't undo the instructor's correction of it.
  if row.hours != ""
      and before.first_where(one => one.id == found.id) is some(was)
      and has_correction_of(was, row) {
    student.hours = was.hours
  }

  cohort.revise(student)
  student
}

fn find_or_enroll(edit cohort: Cohort, row: Response) -> Student? {
  match matches(cohort, row) {
    [] => {
      cohort.enroll(Student { id: 0, name: row.name, email: row.email else "" })
      cohort.students.last()
    }
    [found] => found
    else => none
  }
}

// What a row leaves as it was, even in its own student.
spec fn is_updated(was: Student, now: Student, row: Response) -> Bool {
  (now.id, now.name, now.team) == (was.id, was.name, was.team)
    and now.email == (row.email else was.email)
    and (row.hours != "" or now.hours == was.hours)
}

// The row is this student's, and unless it skipped the question, they have the hours that it gives.
pub spec fn has_taken(student: Student, row: Response, before: [Student]) -> Bool {
  is_match(student, row)
    and (row.hours == "" or student.hours == hours_given(row, student.id, before))
}

pub spec fn hours_given(row: Response, id: Int, before: [Student]) -> Week? {
  if before.first_where(one => one.id == id) is some(was) and has_correction_of(was, row) {
    return was.hours
  }

  if row.is_in_doubt { none } else { hours.if_readable(row.hours) }
}

// Whether the student gave this very answer before, and the instructor has changed their hours
// since.
pub fn has_correction_of(student: Student, row: Response) -> Bool {
  claim result
    == ((student.written_hours == row.hours or student.written_hours == row.hours + doubt_mark)
      and student.hours != hours.if_readable(student.written_hours))

  rest = student.written_hours.strip_prefix(row.hours) else return false
  (rest == "" or rest == doubt_mark) and student.hours != hours.if_readable(student.written_hours)
}

pub spec fn is_match(student: Student, row: Response) -> Bool {
  shares_address(student, row)
    or (name_key(student.name) == name_key(row.name)
      and (row.email is none or not student.email.has('@')))
}

spec fn shares_address(student: Student, row: Response) -> Bool {
  student.email.has('@') and row.email is some(email) and student.email.equals_no_case_ascii(email)
}

// An email address settles who someone is. A name only counts where there aren't two to compare.
fn matches(cohort: Cohort, response: Response) -> List<Student> {
  // A row never goes to a student with another name, unless they have an address in common.
  claim every one in result {
    name_key(one.name) == name_key(response.name)
      or (one.email.has('@')
        and response.email is some(email)
        and one.email.equals_no_case_ascii(email))
  }

  claim every one in result { cohort.students.has(one) and is_match(one, response) }

  // A match is only passed over for someone who has the row's address.
  claim every one in cohort.students {
    result.has(one)
      == if any other in cohort.students { shares_address(other, response) } {
        shares_address(one, response)
      } else {
        is_match(one, response)
      }
  }

  if response.email is some(email) {
    by_email =
      cohort.students.filter(one => one.address() is some(own) and own.equals_no_case_ascii(email))
    if not by_email.is_empty() { return by_email }
  }

  name = name_key(response.name)
  cohort.students.filter(
    one => (response.email is none or one.address() is none) and name_key(one.name) == name
  )
}

// A class list often has "Lee, Ann" for the student who calls herself "Ann Lee".
fn name_key(name: Str) -> Text {
  (family, given) = name.cut(',')
  unicode.name_key("{given else ""} {family}".words().list().join(" "))
}

// A blank answer leaves the earlier one as it was.
fn updated(take student: Student, response: Response, cohort: Cohort) -> Student {
  // Skipping the question about hours never gives anyone hours.
  claim if response.hours == "" { result.hours == old student.hours }

  // Nor does an answer with a slot that's in doubt, whatever else was ticked.
  claim if response.hours != "" and response.is_in_doubt { result.is_unknown() }

  // Any other answer is saved beside the hours that it gives, so those never look like a
  // correction.
  claim if response.hours != "" and not response.is_in_doubt {
    result.hours == hours.if_readable(response.hours) and result.written_hours == response.hours
  }

  claim is_updated(old student, result, response)

  if response.email is some(email) { student.email = email }
  if not response.skills.is_empty() {
    student.skills = respelled(response.skills, skills.in_class(cohort))
  }

  if not response.topics.is_empty() {
    student.topics = respelled(response.topics, topics.in_class(cohort))
  }

  if response.hours == "" { return student }
  student.hours = hours.if_readable(response.hours)
  student.written_hours = response.hours
  if response.is_in_doubt {
    student.hours = none
    student.written_hours += doubt_mark
  }

  student
}

// Spells each name as the class already does, so that "python" and "Python" are one skill.
pub fn respelled(names: [Text], known: [Text]) -> List<Text> {
  distinct(names.map(name => {
    wanted = unicode.name_key(name)
    (known + names).first_where(other => unicode.name_key(other) == wanted) else name
  }))
}
