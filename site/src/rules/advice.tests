import ./cohort { Needs }
import ./exchange { make }
import ./helpers { Few, Sketch, cohort_of, person, sketched }
import ./standing { of_all }

const needs_code = Needs { smallest: 2, largest: 3, skills: ["Code"] }

fn coder(name: Str, from: Int, to: Int) -> Student { person(name, from, to, skills: ["Code"]) }

fn for_first_team(cohort: Cohort) -> Exchange? { for_team(cohort, of_all(cohort)[0]) }

test "a blocker is swapped for someone whose team can spare their skills" {
  mornings: List<Student> = [coder("Ann", 9, 12), person("Bo", 9, 12), person("Cy", 18, 21)]
  evenings: List<Student> = [coder("Di", 9, 21), person("Ed", 18, 21), person("Flo", 11, 21)]
  cohort = cohort_of([mornings, evenings], needs: needs_code)
  expect for_first_team(cohort) == Exchange { student: 3, from: 1, to: 2, partner: 6 }
  expect for_student(cohort, cohort.students[2])
    == [Exchange { student: 3, from: 1, to: 2, partner: 6 }]
  expect skills_lost(cohort, Exchange { student: 3, from: 1, to: 2, partner: 4 }, 2) == ["Code"]
}

test "a missing skill is only taken from a team that has it twice" {
  unskilled: List<Student> = [person("Ann", 9, 12), person("Bo", 9, 12)]
  once = cohort_of([unskilled, [coder("Cy", 9, 12), person("Di", 9, 12)]], needs: needs_code)
  expect for_first_team(once) is none
  twice = cohort_of([unskilled, [coder("Cy", 9, 12), coder("Di", 9, 12)]], needs: needs_code)
  expect for_first_team(twice) == Exchange { student: 1, from: 1, to: 2, partner: 3 }
}

test "a team that's one short is offered someone who has no team" {
  var cohort = cohort_of([[person("Ann", 9, 12)]])
  cohort.enroll(person("Bo", 18, 20))
  cohort.enroll(person("Cy", 11, 13))
  expect for_first_team(cohort) == Exchange { student: 3, from: none, to: 1 }
}

test "following advice always helps the team that it's for" (
  sketches: List<Sketch>,
  smallest: Few,
) {
  cohort = sketched(sketches, smallest)
  for at, before in of_all(cohort) {
    var changed = copy cohort
    expect make(edit changed, for_team(cohort, before) else continue)
    after = of_all(changed)[at]
    expect after.outlook == :meets and after.fit == :right
    if before.outlook == :meets and before.fit == :right {
      expect after.missing_skills.size < before.missing_skills.size
    }
  }
}
