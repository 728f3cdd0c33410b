import ./cohort { Team }
import ./helpers { cohort_of, person, unknown }

fn fan(topics: List<Text>) -> Student { person("Fan", 9, 12, topics: topics) }

fn assigned(cohort: Cohort) -> Text { assign(cohort).map(topic => topic else "-").join(" ") }

test "the keener team gets a topic that two teams want" {
  cohort = cohort_of([[fan(["Bees", "Maps"])], [fan(["Bees", "Maps"]), fan(["Bees"])]])
  expect assigned(cohort) == "Maps Bees"
}

test "a team gives way if it has a good second choice, and the other has none" {
  flexible = fan(["Bees", "Maps"])
  expect assigned(cohort_of([[flexible, flexible], [fan(["Bees"])]])) == "Maps Bees"
}

test "the instructor's choice stands, and is kept from the other teams" {
  var cohort = cohort_of([[fan(["Bees"])], [fan(["Maps"])]])
  cohort.revise_team(Team { id: 2, chosen_topic: "Bees" })
  expect assigned(cohort) == "Maps Bees"
}

test "topics repeat once they run out, and only an empty team goes without" {
  cohort = cohort_of([[fan(["Bees"])], [], [fan(["Maps"])], [fan(["Maps"])], [unknown("Bo")]])
  expect assigned(cohort) == "Bees - Maps Maps Bees"
  expect assigned(cohort_of([[unknown("Bo")]])) == "-"
}
