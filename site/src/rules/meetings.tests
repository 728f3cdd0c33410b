import ./helpers { cohort_of, names, person, unknown }

// A class gives its students their ids, by which they're told apart.
fn in_the_way(members: List<Student>) -> Text { names(blockers(cohort_of([members]).students, 2)) }

test "the time listed is the part that everyone shares" {
  members = [person("Ann", 9, 14), person("Bo", 11, 17), person("Cy", 8, 12)]
  expect best_times(members, 2) == [Span { day: 0, from: 22, to: 24 }]
  expect best_times(members, 3).is_empty()
}

test "the three longest times are listed, and a tie goes to the earlier" {
  spans =
    [(0, 2), (1, 4), (2, 6), (3, 4)].map(((day, length)) => Span { day, from: 20, to: 20 + length })
  member = Student { id: 1, name: "Ann", hours: Week.from_spans(spans) }
  expect best_times([member], 2).map(span => span.day) == [2, 1, 3]
}

test "a team has no time if it's empty, or if someone's hours are unknown" {
  expect best_times([], 2).is_empty()
  expect best_times([person("Ann", 0, 24), unknown("Bo")], 2).is_empty()
}

test "the one who is in the way is found" {
  expect in_the_way([person("Ann", 9, 12), person("Bo", 18, 20), person("Cy", 10, 13)]) == "Bo"
  expect in_the_way([person("Ann", 9, 12), person("Cy", 10, 13)]).is_empty()
}

test "a clash may be down to either of two people, or to no one person" {
  expect in_the_way([person("Ann", 9, 12), person("Bo", 12, 15), person("Cy", 9, 15)]) == "Ann Bo"
  expect in_the_way([person("Ann", 9, 10), person("Bo", 10, 11), person("Cy", 11, 12)]).is_empty()
}

test "a meeting can start on any half hour that leaves room for all of it" {
  members = [person("Ann", 9, 14), person("Bo", 10, 12)]
  expect possible_starts(members, 2).map(start => start.slot) == [20, 21, 22]
  expect possible_starts(members, 4) == [Start { day: 0, slot: 20 }]
  expect possible_starts(members, 5).is_empty()
  expect meeting_at(members, Start { day: 0, slot: 21 }, 3) == Span { day: 0, from: 21, to: 24 }
}

test "a meeting can end at midnight, but can't run past it" {
  always_free = [Student { id: 1, name: "Ann", hours: Week.full() }]
  starts = possible_starts(always_free, 2)
  expect starts.size == 7 * 47 and starts.last() == Start { day: 6, slot: 46 }
  expect meeting_at(always_free, Start { day: 0, slot: 47 }, 2) is none
}

test "a team has no start if it's empty, or if someone's hours are unknown" {
  expect possible_starts([], 2).is_empty()
  expect possible_starts([person("Ann", 0, 24), unknown("Bo")], 2).is_empty()
}
