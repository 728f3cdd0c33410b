import ./helpers { cohort_of, names, person, unknown }

fn standing_of(members: List<Student>) -> Standing { of_all(cohort_of([members]))[0] }

const ten_to_noon = Span { day: 0, from: 20, to: 24 }

test "a team is ready only if it's the right size" {
  ann = person("Ann", 9, 12)
  expect standing_of([ann]).fit == :too_small and not standing_of([ann]).is_ready()
  expect standing_of([ann, ann]).is_ready() and standing_of([ann, ann, ann]).is_ready()
  expect standing_of([ann, ann, ann, ann]).fit == :too_large
}

test "a team that's waiting for someone's hours has near misses, and no times" {
  team = standing_of([person("Ann", 9, 12), person("Bo", 10, 13), unknown("Cy")])
  expect team.outlook == :waiting and team.times.is_empty() and not team.is_ready()
  expect team.near_misses(2) == [ten_to_noon]
  expect standing_of([unknown("Cy")]).near_misses(2).is_empty()
}

test "someone unknown doesn't hide a clash among the rest" {
  team =
    standing_of([person("Ann", 9, 12), person("Bo", 10, 13), person("Cy", 18, 20), unknown("Di")])
  expect names(team.blockers()) == "Cy" and names(team.unknown()) == "Di"
  expect team.near_misses(2) == [ten_to_noon]
}

test "nobody is blamed for a clash that would outlast them" {
  expect standing_of([person("Ann", 9, 10), person("Bo", 10, 11), person("Cy", 11, 12)]).outlook
    == :tangled
}

test "the only one who answered is named if their own hours are too short" {
  var cohort = cohort_of([[person("Ann", 9, 10), unknown("Bo")]])
  expect of_all(cohort)[0].outlook == :waiting
  cohort.needs.meeting_length = 3
  expect names(of_all(cohort)[0].blockers()) == "Ann"
}
