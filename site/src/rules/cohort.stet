// The whole class: its students, its teams, and what every team needs.
import json { Json }
import ./pairs { Pair, contradiction, has_pair, is_contradictory }
import ./ratings { Ticks }
import ./student { Student }
import ./week { Length, Start }

pub type Headcount = Int where it >= 1

pub data Needs {
  smallest: Headcount = 3,
  largest: Headcount = 5,
  meeting_length: Length = 2,
  skills: List<Text> = [],
} where smallest <= largest

pub fn Needs.allows_size(self, size: Int) -> Bool { @smallest <= size <= @largest }

// How many students a team of this size is over or under the limits.
pub fn Needs.misfits(self, size: Int) -> Int { max(0, max(@smallest - size, size - @largest)) }

// Each of these pushes the other limit along if it has to.
pub fn Needs.with_smallest(take self, size: Headcount) -> Needs {
  Needs { ..self, smallest: size, largest: max(size, @largest) }
}

pub fn Needs.with_largest(take self, size: Headcount) -> Needs {
  Needs { ..self, smallest: min(size, @smallest), largest: size }
}

pub data Team {
  key id: Int,
  // Without one, the team gets a topic by its members' rankings.
  chosen_topic: Text? = none,
  // What this team needs besides the skills that every team does.
  extra_skills: List<Text> = [],
  // The topic that it showed when it was locked.
  held_topic: Text? = none,
  // When its regular time begins. This is kept even while a member isn't free then.
  regular_start: Start? = none,
}

pub fn Team.fixed_topic(self) -> Text? {
  if @chosen_topic is none { @held_topic } else { @chosen_topic }
}

pub fn team_name(id: Int) -> Text { "Team {id}" }

pub type Cohort {
  pub readonly students: List<Student> = [],
  pub readonly teams: List<Team> = [],
  pub readonly pairs: List<Pair> = [],
  pub needs: Needs = Needs {},
  // Each paste starts from these.
  pub ticks: Ticks = Ticks(),
}
  // allow(slow-guard): A class has hundreds of students at most.
  claim every i in 0..@students.size {
    every j in 0..i { @students[i].id != @students[j].id }
  }
  // allow(slow-guard): A class has hundreds of students at most.
  claim every i in 0..@teams.size {
    every j in 0..i { @teams[i].id != @teams[j].id }
  }
  // Nobody is lost on a team that doesn't exist.
  // allow(slow-guard): A class has hundreds of students at most.
  claim every student in @students {
    if student.team is some(id) {
      any team in @teams { team.id == id }
    }
  }
  // allow(slow-guard): A class has hundreds of students at most.
  claim every student in @students { not student.is_locked or student.team is not none }
  // An id can be given out again, so a pair mustn't outlast its students.
  // allow(slow-guard): A class has hundreds of students at most.
  claim every pair in @pairs {
    (any student in @students { student.id == pair.one })
      and any student in @students { student.id == pair.other }
  }

pub Cohort is Json

pub fn Cohort.new() -> Cohort { Cohort {} }

pub fn Cohort.student(self, id: Int) -> Student? {
  @students.first_where(student => student.id == id)
}

pub fn Cohort.has_team(self, id: Int) -> Bool { @teams.any(team => team.id == id) }

pub fn Cohort.members(self, team: Int) -> List<Student> {
  @students.filter(student => student.team == team)
}

pub fn Cohort.unplaced(self) -> List<Student> { @students.filter(student => student.team is none) }

// Adds a student, with a new id and no team.
pub fn Cohort.enroll(edit self, student: Student) {
  claim @students.size == old @students.size + 1
  claim every i, was in old @students { @students[i] == was }
  claim @students.last() is some(added)
    and added == Student { ..student, id: added.id, team: none, is_locked: false }

  id = (@students.map(other => other.id).max() else 0) + 1
  @students.push(Student { ..student, id, team: none, is_locked: false })
}

// Replaces the answers of the student who has this id, and leaves their team and their lock.
pub fn Cohort.revise(edit self, revised: Student) {
  claim @students.size == old @students.size
  claim every i, was in old @students {
    @students[i]
      == if was.id == revised.id {
        Student { ..revised, team: was.team, is_locked: was.is_locked }
      } else {
        was
      }
  }

  at = @students.find_where(student => student.id == revised.id) else return
  @students[at] = Student {
    ..revised,
    team: @students[at].team,
    is_locked: @students[at].is_locked,
  }
}

pub fn Cohort.remove_student(edit self, id: Int) {
  claim every was in old @students { @students.has(was) == (was.id != id) }
  claim every student in @students { (old @students).has(student) }
  claim @pairs == (old @pairs).filter(pair => not pair.has(id))

  @pairs.retain(pair => not pair.has(id))
  at = @students.find_where(student => student.id == id) else return
  _ = @students.remove(at)
}

// Puts a student on a team, or on none, which unlocks them. It does nothing if either has gone.
pub fn Cohort.place(edit self, id: Int, team: Int?) {
  spec is_possible = team is none or any other in old @teams { other.id == team }
  claim @students.size == old @students.size
  claim every i, was in old @students {
    @students[i]
      == if was.id == id and is_possible {
        Student { ..was, team, is_locked: was.is_locked and team is not none }
      } else {
        was
      }
  }

  claim @teams == old @teams and @needs == old @needs and @pairs == old @pairs

  if team is some(wanted) and not @has_team(wanted) { return }
  at = @students.find_where(student => student.id == id) else return
  @students[at].team = team
  if team is none { @students[at].is_locked = false }
}

// Only a student who's on a team can be locked.
pub fn Cohort.set_locked(edit self, id: Int, is_locked: Bool) {
  claim @students.size == old @students.size
  claim every i, was in old @students {
    @students[i]
      == if was.id == id and was.team is not none { Student { ..was, is_locked } } else { was }
  }

  claim @teams == old @teams

  at = @students.find_where(student => student.id == id) else return
  if @students[at].team is not none { @students[at].is_locked = is_locked }
}

// Changes only the order in which the students are listed. With no `next`, this one goes last.
pub fn Cohort.list_before(edit self, id: Int, next: Int?) {
  claim is_permutation(@students, old @students)

  from = @students.find_where(student => student.id == id) else return
  moved = @students.remove(from)
  to = @students.find_where(student => student.id == next) else @students.size
  @students.insert(to, moved)
}

pub fn Cohort.add_team(edit self) {
  @teams.push(Team { id: (@teams.map(team => team.id).max() else 0) + 1 })
}

// Its members stay in the class, on no team and unlocked.
pub fn Cohort.remove_team(edit self, id: Int) {
  claim @students.size == old @students.size
  claim every i, was in old @students {
    @students[i]
      == if was.team == id { Student { ..was, team: none, is_locked: false } } else { was }
  }

  claim every team in old @teams { @teams.has(team) == (team.id != id) }

  at = @teams.find_where(team => team.id == id) else return
  for edit student in @students {
    if student.team == id { (student.team, student.is_locked) = (none, false) }
  }

  _ = @teams.remove(at)
}

pub fn Cohort.revise_team(edit self, revised: Team) {
  at = @teams.find_where(team => team.id == revised.id) else return
  @teams[at] = revised
}

pub fn Cohort.regular_start(self, id: Int) -> Start? {
  claim every team in @teams {
    if team.id == id { result == team.regular_start }
  }

  (try @teams.first_where(team => team.id == id)).regular_start
}

// Sets or clears a team's regular time. It does nothing if the team has gone.
pub fn Cohort.set_regular_start(edit self, id: Int, regular_start: Start?) {
  claim @teams.size == old @teams.size
  claim every i, was in old @teams {
    @teams[i] == if was.id == id { Team { ..was, regular_start } } else { was }
  }

  claim @students == old @students and @needs == old @needs and @pairs == old @pairs

  at = @teams.find_where(team => team.id == id) else return
  @teams[at].regular_start = regular_start
}

// If the pair would leave two of a group kept apart, this refuses it, and returns the pair that
// keeps those two apart. It does nothing if either student has gone, or if they have such a pair
// already.
pub fn Cohort.add_pair(edit self, pair: Pair) -> Pair? {
  spec is_new = (any one in old @students { one.id == pair.one })
    and (any one in old @students { one.id == pair.other })
    and not has_pair(old @pairs, pair.kind, pair.one, pair.other)
  claim (result is not none) == (is_new and is_contradictory(old @pairs + [pair]))
  claim @pairs == if is_new and result is none { old @pairs + [pair] } else { old @pairs }
  claim @students == old @students

  if @student(pair.one) is none or @student(pair.other) is none { return none }
  if has_pair(@pairs, pair.kind, pair.one, pair.other) { return none }
  refusal = contradiction(@pairs + [pair])
  if refusal is none { @pairs.push(pair) }
  refusal
}

pub fn Cohort.remove_pair(edit self, pair: Pair) { @pairs.retain(other => other != pair) }
