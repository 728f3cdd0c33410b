import ./cohort { Needs }
import ./exchange { make }
import ./helpers { Few, Sketch, cohort_of, person, sketched, works }
import ./standing { of_all }

const needs_code = Needs { smallest: 2, largest: 3, skills: ["Code"] }

fn coder(name: Str, from: Int, to: Int) -> Student { person(name, from, to, skills: ["Code"]) }

fn for_first_team(cohort: Cohort) -> Exchange? { for_team(cohort, 1) }

test "a blocker is swapped for someone whose team can spare their skills" {
  mornings: List<Student> = [coder("Ann", 9, 12), person("Bo", 9, 12), person("Cy", 18, 21)]
  evenings: List<Student> = [coder("Di", 9, 21), person("Ed", 18, 21), person("Flo", 11, 21)]
  cohort = cohort_of([mornings, evenings], needs: needs_code)
  expect for_first_team(cohort) == Exchange { student: 3, from: 1, to: 2, partner: 6 }
  expect for_student(cohort, cohort.students[2])
    == [Exchange { student: 3, from: 1, to: 2, partner: 6 }]
  expect skills_lost(cohort, Exchange { student: 3, from: 1, to: 2, partner: 4 }, 2) == ["Code"]
}

test "a missing skill is only taken from a team that has it twice" {
  unskilled: List<Student> = [person("Ann", 9, 12), person("Bo", 9, 12)]
  once = cohort_of([unskilled, [coder("Cy", 9, 12), person("Di", 9, 12)]], needs: needs_code)
  expect for_first_team(once) is none
  twice = cohort_of([unskilled, [coder("Cy", 9, 12), coder("Di", 9, 12)]], needs: needs_code)
  expect for_first_team(twice) == Exchange { student: 1, from: 1, to: 2, partner: 3 }
}

test "a team that's one short is offered someone who has no team" {
  var cohort = cohort_of([[person("Ann", 9, 12)]])
  cohort.enroll(person("Bo", 18, 20))
  cohort.enroll(person("Cy", 11, 13))
  expect for_first_team(cohort) == Exchange { student: 3, from: none, to: 1 }
}

test "following advice always helps the team that it's for" (
  sketches: List<Sketch>,
  smallest: Few,
) {
  cohort = sketched(sketches, smallest)
  for at, before in of_all(cohort) {
    var changed = copy cohort
    expect make(edit changed, for_team(cohort, before.team) else continue)
    after = of_all(changed)[at]
    expect after.outlook == :meets and after.fit == :right
    if before.outlook == :meets and before.fit == :right {
      expect after.missing_skills.size < before.missing_skills.size
    }
  }
}

// Every class that one move or swap leads to, with the teams that it changes.
fn one_step_from(cohort: Cohort) -> List<(Cohort, List<Int>)> {
  var found = List<(Cohort, List<Int>)>()
  for student in cohort.students {
    for to in 1..=3 {
      if student.team == to { continue }
      var moved = copy cohort
      moved.place(student.id, to)
      from = student.team else {
        found.push((moved, [to]))
        continue
      }

      found.push((moved, [from, to]))
      for partner in cohort.members(to) {
        var swapped = copy moved
        swapped.place(partner.id, from)
        found.push((swapped, [from, to]))
      }
    }
  }

  found
}

fn has_coder(cohort: Cohort, team: Int) -> Bool {
  cohort.students.any(student => student.team == team and student.skills.has("Code"))
}

test "a team gets advice just when some move or swap would mend it" (
  sketches: List<Sketch>,
  smallest: Few,
) {
  cohort = sketched(sketches, smallest)
  safe = one_step_from(cohort).filter(((after, teams)) => teams.all(team => works(after, team)))
  for id in 1..=3 {
    can_be_mended = safe.any(((after, teams)) => {
      gains_coder = not has_coder(cohort, id) and has_coder(after, id)
      loses_coder = teams.any(team => has_coder(cohort, team) and not has_coder(after, team))
      teams.has(id) and (not works(cohort, id) or (gains_coder and not loses_coder))
    })

    expect (for_team(cohort, id) is not none) == can_be_mended
  }
}
