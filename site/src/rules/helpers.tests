// Short ways to write the students and classes that tests need.
import ./cohort { Cohort, Needs }
import ./student { Student }
import ./week { Span, Week }

// A student who is free on Monday between two whole hours.
pub fn person(
  name: Str,
  from: Int,
  to: Int,
  skills: List<Text> = [],
  topics: List<Text> = [],
) -> Student {
  hours = Week.from_spans([Span { day: 0, from: from * 2, to: to * 2 }])
  Student { id: 0, name, hours, skills, topics }
}

pub fn unknown(name: Str) -> Student { Student { id: 0, name } }

// Teams and students both get their ids in order, from 1.
pub fn cohort_of(
  teams: List<List<Student>>,
  needs: Needs = Needs { smallest: 2, largest: 3 },
) -> Cohort {
  var cohort = Cohort()
  cohort.needs = needs
  for members in teams {
    cohort.add_team()
    for member in members {
      cohort.enroll(member)
      cohort.place(cohort.students.size, cohort.teams.size)
    }
  }

  cohort
}

pub fn names(students: [Student]) -> Text { students.map(student => student.name).join(" ") }
