import ./cohort { Needs, Team }
import ./helpers { cohort_of, person }

test "a team needs the class's skills and its own" {
  ann = person("Ann", 9, 12, skills: ["Code", "Art"])
  var cohort = cohort_of([[ann], []], needs: Needs { skills: ["Code", "Prose"] })
  cohort.revise_team(Team { id: 1, extra_skills: ["Maps", "Code"] })
  expect needed_by(cohort, 1) == ["Code", "Prose", "Maps"]
  expect needed_by(cohort, 2) == ["Code", "Prose"]
  expect missing(needed_by(cohort, 1), cohort.members(1)) == ["Prose", "Maps"]
  expect in_class(cohort) == ["Art", "Code", "Maps", "Prose"]
}
