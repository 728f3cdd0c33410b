// Short ways to write the students and classes that tests need.
import ./cohort { Cohort, Needs }
import ./pairs { Pair }
import ./student { Student }
import ./week { Span, Week }
import ./words { distinct }

// A student who is free on Monday between two whole hours.
pub fn person(
  name: Str,
  from: Int,
  to: Int,
  skills: List<Text> = [],
  topics: List<Text> = [],
) -> Student {
  hours = Week.from_spans([Span { day: 0, from: from * 2, to: to * 2 }])
  Student { id: 0, name, hours, skills, topics }
}

// A student of whom only the ranking matters.
pub fn fan(topics: List<Text>, name: Str = "Fan") -> Student { person(name, 9, 12, topics: topics) }

pub fn unknown(name: Str) -> Student { Student { id: 0, name } }

// Teams and students both get their ids in order, from 1.
pub fn cohort_of(
  teams: List<List<Student>>,
  needs: Needs = Needs { smallest: 2, largest: 3 },
) -> Cohort {
  var cohort = Cohort()
  cohort.needs = needs
  for members in teams {
    cohort.add_team()
    for member in members {
      cohort.enroll(member)
      cohort.place(cohort.students.size, cohort.teams.size)
    }
  }

  cohort
}

pub fn names(students: [Student]) -> Text { students.map(student => student.name).join(" ") }

// A student for a generated class. The ranges are small, so that hours and teams often overlap.
pub type Few = Int where 0 <= it <= 3
pub data Sketch { team: Few, start: Few, extra_hours: Few, is_unknown: Bool, can_code: Bool }

// There are three teams, and team 0 stands for none.
pub fn sketched(sketches: [Sketch], smallest: Few) -> Cohort {
  needs = Needs { smallest: max(smallest, 1), largest: smallest + 2, skills: ["Code"] }
  var cohort = cohort_of([[], [], []], needs: needs)
  for at, sketch in sketches[..min(sketches.size, 12)] {
    from = 9 + sketch.start
    var student = person("S{at + 1}", from, from + 1 + sketch.extra_hours)
    if sketch.is_unknown and at % 3 == 0 { student.hours = none }
    if sketch.can_code { student.skills.push("Code") }
    cohort.enroll(student)
    cohort.place(at + 1, sketch.team)
  }

  cohort
}

// A plain model of a team that works, for meetings of an hour on Monday.
pub fn works(cohort: Cohort, team: Int) -> Bool {
  members = cohort.students.filter(student => student.team == team)
  if members.size < cohort.needs.smallest or members.size > cohort.needs.largest { return false }
  for slot in 0..47 {
    if members.all(
      member => member.hours is some(week) and week.has(0, slot) and week.has(0, slot + 1)
    ) {
      return true
    }
  }

  false
}

// A pair for a generated class, whose students are numbered from 1.
pub type Number = Int where 1 <= it <= 12
pub data Link { is_together: Bool, one: Number, other: Number }

pub fn Link.as_pair(self, students: Int) -> Pair? {
  if students == 0 { return none }
  (one, other) = ((@one - 1) % students + 1, (@other - 1) % students + 1)
  if one == other { return none }
  Pair { kind: if @is_together { :together } else { :apart }, one, other }
}

// A plain model of a student's group, which follows together pairs until it finds nobody new.
pub fn group_around(pairs: [Pair], id: Int) -> List<Int> {
  var found: List<Int> = [id]
  while pairs.first_where(
    pair => pair.kind == :together and found.has(pair.one) != found.has(pair.other)
  ) is some(pair) {
    found.push(if found.has(pair.one) { pair.other } else { pair.one })
  }

  found
}

pub fn paired(take cohort: Cohort, links: [Link]) -> Cohort {
  for link in links[..min(links.size, 6)] {
    _ = cohort.add_pair(link.as_pair(cohort.students.size) else continue)
  }

  cohort
}

// A plain model of those with whom a student is in a broken pair.
pub fn broken_with(cohort: Cohort, id: Int) -> List<Int> {
  team = cohort.student(id)?.team else return []
  group = group_around(cohort.pairs, id)
  cohort.students
    .filter(other => {
      is_apart = cohort.pairs.any(
        pair => pair.kind == :apart and [pair.one, pair.other].sorted() == [id, other.id].sorted()
      )
      if other.team == team { is_apart } else { other.team is not none and group.has(other.id) }
    })
    .map(other => other.id)
}

// A class that's small enough to try every way of placing it.
pub data Small {
  sketches: [(Sketch, Bool); 6],
  absent: Few,
  links: [Link; 4],
  unlinked: Few,
  smallest: Few,
  is_exact: Bool,
}

pub fn Small.cohort(self) -> Cohort {
  var cohort = sketched(@sketches[@absent / 2..].map(one => one.0), @smallest)
  if @is_exact {
    cohort.needs = cohort.needs.with_largest(cohort.needs.smallest)
  }

  for at, (_, is_locked) in @sketches { cohort.set_locked(at + 1, is_locked) }
  paired(cohort, @links[@unlinked..])
}

// Each way to give every student a team that keeps the locks and the pairs. Teams from 4 up stand
// for any on which nobody is locked.
pub fn every_seating(cohort: Cohort) -> List<List<Int>> {
  held = distinct(cohort.students.filter(one => one.is_locked).filter_map(one => one.team))
  var seatings: List<List<Int>> = [[]]
  for student in cohort.students {
    seatings = seatings.flat_map(so_far => {
      open = List.filled_by(max(so_far.max() else 3, 3) - 2, at => Int(at) + 4)
      teams = (held + open).filter(team => not student.is_locked or student.team == team)
      teams.map(team => so_far + [team])
    })
  }

  seatings.filter(teams => {
    cohort.pairs.all(
      pair => (teams[pair.one - 1] == teams[pair.other - 1]) == (pair.kind == :together)
    )
  })
}
