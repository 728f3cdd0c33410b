import ./helpers { cohort_of, names, unknown }

fn two_teams() -> Cohort {
  cohort_of([[unknown("Ann"), unknown("Bo")], [unknown("Cy")]])
}

test "a student who joins a team leaves the one that they were on" {
  var cohort = two_teams()
  cohort.place(2, 2)
  expect names(cohort.members(1)) == "Ann" and names(cohort.members(2)) == "Bo Cy"
  cohort.place(2, none)
  expect names(cohort.unplaced()) == "Bo"
}

test "nobody can join a team that has gone" {
  var cohort = two_teams()
  cohort.remove_team(1)
  cohort.place(3, 1)
  expect names(cohort.unplaced()) == "Ann Bo" and names(cohort.members(2)) == "Cy"
}

test "new answers leave a student on their team" {
  var cohort = two_teams()
  cohort.revise(Student { id: 3, name: "Cyrus" })
  expect names(cohort.members(2)) == "Cyrus"
}

test "a new student or team doesn't get an id that's in use" {
  var cohort = two_teams()
  cohort.remove_student(1)
  cohort.enroll(unknown("Di"))
  cohort.remove_team(1)
  cohort.add_team()
  expect cohort.students.map(student => student.id) == [2, 3, 4]
  expect cohort.teams.map(team => team.id) == [2, 3]
}

test "one limit on size pushes the other" {
  expect Needs {}.with_smallest(6) == Needs { smallest: 6, largest: 6 }
  expect Needs {}.with_largest(2) == Needs { smallest: 2, largest: 2 }
  expect Needs {}.with_largest(4) == Needs { smallest: 3, largest: 4 }
}
