import ./helpers { Few, cohort_of, fan, names }

fn bees_and_maps() -> Cohort {
  cohort_of([[fan(["Bees"], name: "Ann"), fan([], name: "Bo")], [fan(["Maps"], name: "Cy")]])
}

fn locked(cohort: Cohort) -> Text { names(cohort.students.filter(one => one.is_locked)) }

test "a lock follows its student by hand, and goes when they have no team" {
  var cohort = bees_and_maps()
  lock(edit cohort, [1])
  cohort.place(1, 2)
  cohort.place(3, 1)
  cohort.revise(Student { id: 1, name: "Anne" })
  expect locked(cohort) == "Anne Bo"
  cohort.place(2, none)
  cohort.set_locked(2, true)
  expect locked(cohort) == "Anne"
  cohort.remove_team(2)
  expect locked(cohort) == ""
}

test "a topic is held even if nobody wants it now, and unlocking leaves one that she chose" {
  var cohort = bees_and_maps()
  lock(edit cohort, [1, 2])
  cohort.revise(Student { ..fan(["Owls"], name: "Ann"), id: 1 })
  expect topics.assign(cohort) == [some("Bees"), some("Maps")]
  cohort.revise_team(Team { ..cohort.teams[1], chosen_topic: "Rent" })
  expect topics.assign(cohort) == [some("Bees"), some("Rent")]
  unlock(edit cohort, [1, 2])
  expect topics.assign(cohort) == [some("Owls"), some("Rent")] and locked(cohort) == ""
}

type Rankings = List<List<Few>> where it.size <= 3

test "locking teams changes no topic, and theirs outlast any new rankings" (
  teams: List<(Rankings, Bool)>,
  later: List<List<Few>>,
) {
  var cohort = cohort_of(teams.map(team => team.0.map(ranking => fan(titles(ranking)))))
  shown = topics.assign(cohort)
  for at, (_, is_locked) in teams {
    if is_locked { lock(edit cohort, [at + 1]) }
    expect topics.assign(cohort) == shown
  }

  for at, ranking in later {
    cohort.revise(Student { ..fan(titles(ranking)), id: at + 1 })
  }

  for at, topic in topics.assign(cohort) {
    if teams[at].1 and shown[at] is not none { expect topic == shown[at] }
  }
}

fn titles(ranking: [Few]) -> List<Text> { ranking.map(topic => "{topic}") }
