import ./advice
import ./helpers { Few, Sketch, cohort_of, names, person, sketched, unknown }
import ./topics
import ./week { Week }

fn standing_of(members: List<Student>) -> Standing { of_all(cohort_of([members]))[0] }

const ten_to_noon = Span { day: 0, from: 20, to: 24 }

test "a team is ready only if it's the right size" {
  ann = person("Ann", 9, 12)
  expect standing_of([ann]).fit == :too_small and not standing_of([ann]).is_ready()
  expect standing_of([ann, ann]).is_ready() and standing_of([ann, ann, ann]).is_ready()
  expect standing_of([ann, ann, ann, ann]).fit == :too_large
}

test "a team that's waiting for someone's hours has near misses, and no times" {
  team = standing_of([person("Ann", 9, 12), person("Bo", 10, 13), unknown("Cy")])
  expect team.outlook == :waiting and team.times.is_empty() and not team.is_ready()
  expect team.near_misses(2) == [ten_to_noon]
  expect standing_of([unknown("Cy")]).near_misses(2).is_empty()
}

test "someone unknown doesn't hide a clash among the rest" {
  team =
    standing_of([person("Ann", 9, 12), person("Bo", 10, 13), person("Cy", 18, 20), unknown("Di")])
  expect names(team.blockers()) == "Cy" and names(team.unknown()) == "Di"
  expect team.near_misses(2) == [ten_to_noon]
}

test "nobody is blamed for a clash that would outlast them" {
  expect standing_of([person("Ann", 9, 10), person("Bo", 10, 11), person("Cy", 11, 12)]).outlook
    == :tangled
}

test "the only one who answered is named if their own hours are too short" {
  var cohort = cohort_of([[person("Ann", 9, 10), unknown("Bo")]])
  expect of_all(cohort)[0].outlook == :waiting
  cohort.needs.meeting_length = 3
  expect names(of_all(cohort)[0].blockers()) == "Ann"
}

test "a regular time is listed first, and only while every member is free for all of it" {
  var cohort = cohort_of([[person("Ann", 9, 12), person("Bo", 10, 13)]])
  start = Start { day: 0, slot: 21 }
  cohort.set_regular_start(1, start)
  expect of_all(cohort)[0].times == [Span { day: 0, from: 21, to: 23 }, ten_to_noon]
  cohort.needs.meeting_length = 4
  expect of_all(cohort)[0].times == [ten_to_noon] and of_all(cohort)[0].regular == :withheld(start)
  cohort.needs.meeting_length = 3
  expect of_all(cohort)[0].times == [Span { day: 0, from: 21, to: 24 }, ten_to_noon]
  cohort.enroll(unknown("Cy"))
  cohort.place(3, 1)
  expect of_all(cohort)[0].times.is_empty() and of_all(cohort)[0].regular == :withheld(start)
}

test "a regular time changes nothing but its own team's times" (
  sketches: List<Sketch>,
  team: Few,
  hour: Few,
  is_half_past: Bool,
) {
  var plain = sketched(sketches, 2)
  for student in copy plain.students {
    plain.revise(Student { ..student, topics: ["T{student.id % 3}", "T{student.id % 2}"] })
  }

  var cohort = copy plain
  slot = 20 + 2 * hour + (if is_half_past { 1 } else { 0 })
  cohort.set_regular_start(team, Start { day: 0, slot })
  expect topics.assign(cohort) == topics.assign(plain)
  for at, was in of_all(plain) {
    now = of_all(cohort)[at]
    expect advice.for_team(cohort, was.team) == advice.for_team(plain, was.team)
    expect was
      == if was.team == team { Standing { ..now, regular: :unset, times: was.times } } else { now }
  }

  cohort.set_regular_start(team, none)
  expect cohort == plain
}

test "a fourth time doesn't take the place of a best time that's the regular one" {
  spans = List.filled_by(4, day => Span { day, from: 20, to: 22 })
  var cohort = cohort_of([[Student { id: 0, name: "Ann", hours: Week.from_spans(spans) }]])
  cohort.set_regular_start(1, Start { day: 1, slot: 20 })
  expect of_all(cohort)[0].times.map(span => span.day) == [1, 0, 2]
}
