import ./helpers { Few, cohort_of, fan, unknown }

fn assigned(cohort: Cohort) -> Text { assign(cohort).map(topic => topic else "-").join(" ") }

test "the keener team gets a topic that two teams want" {
  cohort = cohort_of([[fan(["Bees", "Maps"])], [fan(["Bees", "Maps"]), fan(["Bees"])]])
  expect assigned(cohort) == "Maps Bees"
}

test "a team gives way if it has a good second choice, and the other has none" {
  flexible = fan(["Bees", "Maps"])
  expect assigned(cohort_of([[flexible, flexible], [fan(["Bees"])]])) == "Maps Bees"
}

test "the instructor's choice stands, and is kept from the other teams" {
  var cohort = cohort_of([[fan(["Bees"])], [fan(["Maps"])]])
  cohort.revise_team(Team { id: 2, chosen_topic: "Bees" })
  expect assigned(cohort) == "Maps Bees"
}

test "topics repeat once they run out, and only an empty team goes without" {
  cohort = cohort_of([[fan(["Bees"])], [], [fan(["Maps"])], [fan(["Maps"])], [unknown("Bo")]])
  expect assigned(cohort) == "Bees - Maps Maps Bees"
  expect assigned(cohort_of([[unknown("Bo")]])) == "-"
}

// Each member's ranking, and the instructor's choice.
data Wishes { rankings: List<List<Few>>, chosen: Few? }

test "in any class, a chosen topic stands, and another is only repeated once all are in use" (
  teams: List<Wishes>,
) {
  var cohort =
    cohort_of(teams.map(team => team.rankings.map(ranking => fan(ranking.map(topic => "{topic}")))))
  for at, team in teams {
    cohort.revise_team(Team { id: at + 1, chosen_topic: team.chosen.map(topic => "{topic}") })
  }

  (given, known) = (assign(cohort), in_class(cohort))
  for at, team in teams {
    if team.chosen is some(topic) {
      expect given[at] == "{topic}"
    } else if team.rankings.is_empty() or known.is_empty() {
      expect given[at] is none
    } else {
      expect given[at] is not none
      expect given.count(other => other == given[at]) == 1 or known.all(topic => given.has(topic))
    }
  }
}
