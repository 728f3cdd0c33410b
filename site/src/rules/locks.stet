// Locks and unlocks whole teams.
import ./cohort { Cohort, Team }
import ./student { Student }
import ./topics

// Locks the present members of these teams, and holds the topics that they show.
pub fn lock(edit cohort: Cohort, teams: [Int]) {
  claim changes_only_locks(old cohort.students, cohort.students, teams, true)

  shown = topics.assign(cohort)
  for at, team in copy cohort.teams {
    if teams.has(team.id) { cohort.revise_team(Team { ..team, held_topic: shown[at] }) }
  }

  set_members_locked(edit cohort, teams, true)
}

pub fn unlock(edit cohort: Cohort, teams: [Int]) {
  claim changes_only_locks(old cohort.students, cohort.students, teams, false)

  for team in copy cohort.teams {
    if teams.has(team.id) { cohort.revise_team(Team { ..team, held_topic: none }) }
  }

  set_members_locked(edit cohort, teams, false)
}

fn set_members_locked(edit cohort: Cohort, teams: [Int], is_locked: Bool) {
  claim changes_only_locks(old cohort.students, cohort.students, teams, is_locked)

  for student in copy cohort.students {
    if student.team is some(team) and teams.has(team) { cohort.set_locked(student.id, is_locked) }
  }
}

spec fn changes_only_locks(
  before: [Student],
  after: [Student],
  teams: [Int],
  is_locked: Bool,
) -> Bool {
  after.size == before.size and every i, was in before {
    after[i]
      == if was.team is some(team) and teams.has(team) { Student { ..was, is_locked } } else { was }
  }
}

// Whether the team has a member or a topic for unlocking to free.
pub fn has_any(cohort: Cohort, team: Team) -> Bool {
  team.held_topic is not none or cohort.students.any(one => one.is_locked and one.team == team.id)
}
