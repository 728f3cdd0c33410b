import ./helpers { Few, Link, Sketch, broken_with, cohort_of, names, paired, sketched, unknown }
import ./pairs { Pair }
import ./standing

test "having no team breaks nothing, but a chain still runs through that student" {
  var cohort = cohort_of([[unknown("Ann"), unknown("Bo")], [unknown("Cy")]])
  for other in [1, 3] { _ = cohort.add_pair(Pair { kind: :together, one: 2, other }) }
  cohort.place(2, none)
  expect of(cohort, cohort.members(1)) is [breach] and names(breach.students) == "Ann Cy"
  cohort.place(3, none)
  expect of(cohort, cohort.members(1)).is_empty()
}

test "a team names just those in its broken pairs, and a move is foretold as it turns out" (
  sketches: List<Sketch>,
  links: List<Link>,
  smallest: Few,
) {
  cohort = paired(sketched(sketches, smallest), links)
  for team in standing.of_all(cohort) {
    expected = team.members.flat_map(member => broken_with(cohort, member.id))
    named = team.breaches.flat_map(breach => breach.students).map(one => one.id)
    for student in cohort.students {
      is_in_one = student.team == team.team and not broken_with(cohort, student.id).is_empty()
      expect named.has(student.id) == (is_in_one or expected.has(student.id))
      expect not (is_in_one and team.is_ready())

      var moved = copy cohort
      moved.place(student.id, team.team)
      expect would_break(cohort, student, team.team)
        == not broken_with(moved, student.id).is_empty()
    }
  }
}
