// Finds the pairs that a team breaks.
import ./cohort { Cohort }
import ./pairs { Groups, Kind, are_grouped, has_pair }
import ./student { Student, without }
import ./words { distinct }

// Two on one team who are kept apart, or all who have teams in a group that's split.
pub data Breach { kind: Kind, students: List<Student> }

// Whether these two are kept apart and on one team, or are of one group and on different teams.
pub spec fn is_broken(cohort: Cohort, one: Student, other: Student) -> Bool {
  one.team is not none
    and other.team is not none
    and if one.team == other.team {
      has_pair(cohort.pairs, :apart, one.id, other.id)
    } else {
      are_grouped(cohort.pairs, one.id, other.id)
    }
}

pub spec fn has_broken_pair(cohort: Cohort, team: Int) -> Bool {
  any one in cohort.students {
    one.team == team and any other in cohort.students { is_broken(cohort, one, other) }
  }
}

// The same, if these were one team's members, and all others who have a team were on another.
pub spec fn would_have_broken_pair(cohort: Cohort, members: [Student]) -> Bool {
  any one in members {
    (any other in members { has_pair(cohort.pairs, :apart, one.id, other.id) })
      or any other in cohort.students {
        is_elsewhere(other, members) and are_grouped(cohort.pairs, one.id, other.id)
      }
  }
}

pub proof fn agree_for_a_team(cohort: Cohort, team: Int) {
  claim has_broken_pair(cohort, team)
    == would_have_broken_pair(cohort, cohort.students.filter(student => student.team == team))

  members = cohort.students.filter(student => student.team == team)
  prove every one in cohort.students {
    is_elsewhere(one, members) == (one.team is not none and one.team != team)
  }
}

fn is_elsewhere(student: Student, members: [Student]) -> Bool {
  student.team is not none and not members.any(member => member.id == student.id)
}

// The members are passed in, so that a move can be judged before it has been made.
pub fn of(cohort: Cohort, members: [Student]) -> List<Breach> {
  claim result.is_empty() == not would_have_broken_pair(cohort, members)

  if cohort.pairs.is_empty() { return [] }
  kept_apart(cohort, members) + split_groups(cohort, members)
}

fn kept_apart(cohort: Cohort, members: [Student]) -> List<Breach> {
  claim result.is_empty() == every one in members {
    every other in members { not has_pair(cohort.pairs, :apart, one.id, other.id) }
  }

  ids = members.map(member => member.id)
  cohort.pairs
    .filter(pair => pair.kind == :apart and ids.has(pair.one) and ids.has(pair.other))
    .map(pair => Breach { kind: :apart, students: members.filter(member => pair.has(member.id)) })
}

fn split_groups(cohort: Cohort, members: [Student]) -> List<Breach> {
  claim result.is_empty() == every one in members {
    every other in cohort.students {
      not (is_elsewhere(other, members) and are_grouped(cohort.pairs, one.id, other.id))
    }
  }

  groups = Groups(cohort.pairs)
  here = members.map(member => groups.of(member.id))
  strays = cohort.students.filter(one => here.has(groups.of(one.id)) and is_elsewhere(one, members))
  involved = members + strays
  distinct(strays.map(one => groups.of(one.id))).map(group => Breach {
    kind: :together,
    students: involved.filter(one => groups.of(one.id) == group),
  })
}

// Whether the student would be in a broken pair on this team.
pub fn would_break(cohort: Cohort, student: Student, team: Int) -> Bool {
  joined = without(cohort.members(team), student.id) + [student]
  of(cohort, joined).any(breach => breach.students.any(one => one.id == student.id))
}
