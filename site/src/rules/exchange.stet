// An exchange of students between two teams, and the rule that every suggested one has to keep.
import ./breaches { has_broken_pair, would_have_broken_pair }
import ./cohort { Cohort, Needs }
import ./meetings { can_meet, have_meeting_time }
import ./student { Student }

// `student` goes to the team `to`, and in a swap `partner` comes back the other way. `from` is none
// for a student who isn't on a team yet.
pub data Exchange { student: Int, from: Int?, to: Int, partner: Int? = none }

pub fn Exchange.teams(self) -> List<Int> {
  if @from is some(from) { [from, @to] } else { [@to] }
}

fn Exchange.team_of(self, student: Student) -> Int? {
  if student.id == @student { return @to }
  if student.id == @partner { return @from }
  student.team
}

spec fn Exchange.applied_to(self, students: [Student]) -> [Student] {
  students.map(student => Student { ..student, team: @team_of(student) })
}

pub fn Exchange.members_after(self, cohort: Cohort, team: Int) -> List<Student> {
  claim result == @applied_to(cohort.students).filter(student => student.team == team)

  var members = List<Student>()
  for student in cohort.students {
    if @team_of(student) == team { members.push(Student { ..student, team }) }
  }

  members
}

// Whether everyone is still where the exchange expects them, which another tab could change.
fn Exchange.is_current(self, cohort: Cohort) -> Bool {
  // The claims that no exchange is missed rest on this, so it mustn't refuse anything else.
  claim result
    == (@from != @to
      and (any team in cohort.teams { team.id == @to })
      and (any one in cohort.students { one.id == @student and one.team == @from })
      and (@partner is none
        or any one in cohort.students { one.id == @partner and one.team == @to }))

  if @from == @to or not cohort.has_team(@to) { return false }
  if @partner is some(partner) and not is_on(cohort, partner, @to) { return false }
  is_on(cohort, @student, @from)
}

fn is_on(cohort: Cohort, id: Int, team: Int?) -> Bool {
  cohort.students.any(student => student.id == id and student.team == team)
}

fn is_workable(members: [Student], needs: Needs) -> Bool {
  needs.allows_size(members.size) and can_meet(members, needs.meeting_length)
}

pub fn Exchange.is_safe(self, cohort: Cohort) -> Bool {
  // It refuses nothing but what's out of date or would break the rule.
  spec moved = @applied_to(cohort.students)
  claim result
    == (@is_current(cohort) and every team in @teams() {
      members = moved.filter(student => student.team == team)
      cohort.needs.smallest <= members.size <= cohort.needs.largest
        and have_meeting_time(members, cohort.needs.meeting_length)
    })

  if @from is some(from) and not is_workable(@members_after(cohort, from), cohort.needs) {
    return false
  }

  is_workable(@members_after(cohort, @to), cohort.needs) and @is_current(cohort)
}

// Whether it moves nobody who's locked, and leaves neither team with a broken pair.
pub fn Exchange.keeps_decisions(self, cohort: Cohort) -> Bool {
  claim result
    == ((every one in cohort.students {
      not one.is_locked or (one.id != @student and one.id != @partner)
    })
      and every team in @teams() {
        not would_have_broken_pair(cohort, @members_after(cohort, team))
      })

  if cohort.students.any(one => one.is_locked and (one.id == @student or one.id == @partner)) {
    return false
  }

  cohort.pairs.is_empty()
    or @teams().all(team => breaches.of(cohort, @members_after(cohort, team)).is_empty())
}

spec fn is_within_size_and_can_meet(cohort: Cohort, team: Int) -> Bool {
  members = cohort.students.filter(student => student.team == team)
  cohort.needs.smallest <= members.size <= cohort.needs.largest
    and have_meeting_time(members, cohort.needs.meeting_length)
}

// Makes an exchange if it's safe and keeps the instructor's decisions, and otherwise returns false.
pub fn make(edit cohort: Cohort, exchange: Exchange) -> Bool {
  claim result == (exchange.is_safe(old cohort) and exchange.keeps_decisions(old cohort))
  claim if not result { identical(cohort, old cohort) }

  // It leaves both teams within size, and with a shared meeting time.
  claim if result { is_within_size_and_can_meet(cohort, exchange.to) }
  claim if result and exchange.from is some(from) { is_within_size_and_can_meet(cohort, from) }

  // It never moves a locked student, and leaves neither team with a broken pair.
  claim every i, was in old cohort.students { not was.is_locked or cohort.students[i] == was }
  claim if result { not has_broken_pair(cohort, exchange.to) }
  claim if result and exchange.from is some(from) { not has_broken_pair(cohort, from) }

  // Nobody else is moved or lost, and no limit is bent to make it fit.
  claim cohort.needs == old cohort.needs and cohort.pairs == old cohort.pairs
  claim if result { cohort.students == exchange.applied_to(old cohort.students) }

  if not exchange.is_safe(cohort) or not exchange.keeps_decisions(cohort) { return false }
  cohort.place(exchange.student, exchange.to)
  if exchange.partner is some(partner) { cohort.place(partner, exchange.from) }
  prove cohort.students == exchange.applied_to(old cohort.students)
  proof leaves_pairs_whole(old cohort, cohort, exchange, exchange.to)
  if exchange.from is some(from) {
    proof leaves_pairs_whole(old cohort, cohort, exchange, from)
  }

  true
}

proof fn leaves_pairs_whole(before: Cohort, after: Cohort, exchange: Exchange, team: Int) {
  require after.pairs == before.pairs and after.students == exchange.applied_to(before.students)
  require exchange.is_current(before) and (team == exchange.to or team == exchange.from)
  require not would_have_broken_pair(before, exchange.members_after(before, team))
  claim not has_broken_pair(after, team)

  breaches.agree_for_a_team(after, team)
}

// Every safe way to put this student on another team.
pub fn safe_for(cohort: Cohort, student: Student) -> List<Exchange> {
  claim every exchange in result { exchange.is_safe(cohort) }
  claim every exchange in result { exchange.student == student.id }
  claim every exchange: Exchange {
    if exchange.is_open_to(student, cohort.students) and exchange.is_safe(cohort) {
      result.has(exchange)
    }
  }

  safe_among(cohort, student, cohort.students)
}

// The same, but the only swaps that are tried are with these partners.
pub fn safe_among(cohort: Cohort, student: Student, partners: [Student]) -> List<Exchange> {
  claim every exchange in result { exchange.is_safe(cohort) }
  claim every exchange in result {
    exchange.student == student.id and exchange.from == student.team
  }

  // None is missed.
  claim every exchange: Exchange {
    if exchange.is_open_to(student, partners) and exchange.is_safe(cohort) { result.has(exchange) }
  }

  candidates(cohort, student, partners).filter(exchange => exchange.is_safe(cohort))
}

fn candidates(cohort: Cohort, student: Student, partners: [Student]) -> List<Exchange> {
  claim every exchange in result {
    exchange.student == student.id and exchange.from == student.team
  }

  claim every exchange: Exchange {
    if exchange.is_open_to(student, partners) and cohort.has_team(exchange.to) {
      result.has(exchange)
    }
  }

  from = student.team
  var tried = cohort.teams.map(team => Exchange { student: student.id, from, to: team.id })
  for other in partners {
    // A swap with someone who has no team would only leave someone else without one.
    if from is not none and other.team is some(to) {
      tried.push(Exchange { student: student.id, from, to, partner: other.id })
    }
  }

  tried
}

// Whether it's a move of this student, or a swap with one of the partners if the student has a
// team.
pub spec fn Exchange.is_open_to(self, student: Student, partners: [Student]) -> Bool {
  @student == student.id
    and @from == student.team
    and (@partner is none
      or (@from is not none
        and any other in partners { other.id == @partner and other.team == @to }))
}
