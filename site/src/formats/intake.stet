// Adds responses to a class, and matches each to the student who gave it.
import unicode
import ../rules/cohort { Cohort }
import ../rules/skills
import ../rules/student { Student }
import ../rules/topics
import ../rules/words { distinct }
import ./hours
import ./survey { Response }

// This follows what a student wrote if they ticked a slot that's in doubt. It shows why they're
// unknown, and keeps that text from ever being read as hours.
const doubt_mark = " (a slot needs am or pm)"

// Returns a note for each thing that the instructor should check.
pub fn add(edit cohort: Cohort, responses: [Response]) -> List<Text> {
  before = copy cohort
  var notes = List<Text>(), seen = Set<Int>()
  for response in responses {
    if matches(cohort, response).is_empty() {
      cohort.enroll(Student { id: 0, name: response.name, email: response.email else "" })
    }

    [found] = matches(cohort, response) else {
      notes.push(
        "Several students are called {response.name}, so a row with no email was left out."
      )
      continue
    }

    if seen.has(found.id) {
      notes.push(
        "{found.name} is there twice, so the later row counts. If they're two people, give their emails."
      )
    }

    seen.add(found.id)
    var student = updated(found, response, cohort)

    // Pasting the same answer again mustn't undo the instructor's correction of it.
    if before.student(found.id) is some(was)
        and is_corrected(was)
        and answer_of(was) == answer_of(student) {
      student.hours = was.hours
    }

    if student.is_unknown() and hours.problem_with(response.hours) is some(reason) {
      notes.push("{student.name} is marked unknown. {reason}")
    }

    cohort.revise(student)
  }

  notes
}

fn is_corrected(student: Student) -> Bool {
  student.hours != hours.if_readable(student.written_hours)
}

fn answer_of(student: Student) -> Text {
  student.written_hours.strip_suffix(doubt_mark) else student.written_hours
}

// An email address settles who someone is. A name only counts where there aren't two to compare.
fn matches(cohort: Cohort, response: Response) -> List<Student> {
  // A row never goes to a student with another name, unless they have an address in common.
  claim every one in result {
    name_key(one.name) == name_key(response.name)
      or (one.email.has('@')
        and response.email is some(email)
        and one.email.equals_no_case_ascii(email))
  }

  if response.email is some(email) {
    by_email =
      cohort.students.filter(one => one.address() is some(own) and own.equals_no_case_ascii(email))
    if not by_email.is_empty() { return by_email }
  }

  name = name_key(response.name)
  cohort.students.filter(
    one => (response.email is none or one.address() is none) and name_key(one.name) == name
  )
}

// A class list often has "Lee, Ann" for the student who calls herself "Ann Lee".
fn name_key(name: Str) -> Text {
  (family, given) = name.cut(',')
  unicode.name_key("{given else ""} {family}".words().list().join(" "))
}

// A blank answer leaves the earlier one as it was.
fn updated(take student: Student, response: Response, cohort: Cohort) -> Student {
  // Skipping the question about hours never gives anyone hours.
  claim if response.hours == "" { result.hours == old student.hours }

  // Nor does an answer with a slot that's in doubt, whatever else was ticked.
  claim if response.hours != "" and response.is_in_doubt { result.is_unknown() }

  if response.email is some(email) { student.email = email }
  if not response.skills.is_empty() {
    student.skills = respelled(response.skills, skills.in_class(cohort))
  }

  if not response.topics.is_empty() {
    student.topics = respelled(response.topics, topics.in_class(cohort))
  }

  if response.hours == "" { return student }
  student.hours = hours.if_readable(response.hours)
  student.written_hours = response.hours
  if response.is_in_doubt {
    student.hours = none
    student.written_hours += doubt_mark
  }

  student
}

// Spells each name as the class already does, so that "python" and "Python" are one skill.
pub fn respelled(names: [Text], known: [Text]) -> List<Text> {
  distinct(names.map(name => {
    wanted = unicode.name_key(name)
    (known + names).first_where(other => unicode.name_key(other) == wanted) else name
  }))
}
