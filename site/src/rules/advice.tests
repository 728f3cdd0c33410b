import ./cohort { Needs }
import ./exchange { make }
import ./helpers {
  Few, Link, Number, Sketch, broken_with, cohort_of, paired, person, sketched, works,
}
import ./pairs { Pair }
import ./standing { of_all }

const needs_code = Needs { smallest: 2, largest: 3, skills: ["Code"] }

fn coder(name: Str, from: Int, to: Int) -> Student { person(name, from, to, skills: ["Code"]) }

fn offer(cohort: Cohort, team: Int) -> Exchange? {
  if for_team(cohort, team) is :offered(exchange) { exchange } else { none }
}

fn for_first_team(cohort: Cohort) -> Exchange? { offer(cohort, 1) }

test "a blocker is swapped for someone whose team can spare their skills" {
  mornings: List<Student> = [coder("Ann", 9, 12), person("Bo", 9, 12), person("Cy", 18, 21)]
  evenings: List<Student> = [coder("Di", 9, 21), person("Ed", 18, 21), person("Flo", 11, 21)]
  cohort = cohort_of([mornings, evenings], needs: needs_code)
  expect for_first_team(cohort) == Exchange { student: 3, from: 1, to: 2, partner: 6 }
  expect for_student(cohort, cohort.students[2])
    == [Exchange { student: 3, from: 1, to: 2, partner: 6 }]
  expect skills_lost(cohort, Exchange { student: 3, from: 1, to: 2, partner: 4 }, 2) == ["Code"]
}

test "a missing skill is only taken from a team that has it twice" {
  unskilled: List<Student> = [person("Ann", 9, 12), person("Bo", 9, 12)]
  once = cohort_of([unskilled, [coder("Cy", 9, 12), person("Di", 9, 12)]], needs: needs_code)
  expect for_first_team(once) is none
  twice = cohort_of([unskilled, [coder("Cy", 9, 12), coder("Di", 9, 12)]], needs: needs_code)
  expect for_first_team(twice) == Exchange { student: 1, from: 1, to: 2, partner: 3 }
}

test "a team that's one short is offered someone who has no team" {
  var cohort = cohort_of([[person("Ann", 9, 12)]])
  cohort.enroll(person("Bo", 18, 20))
  cohort.enroll(person("Cy", 11, 13))
  expect for_first_team(cohort) == Exchange { student: 3, from: none, to: 1 }
}

test "following advice always helps the team that it's for" (
  sketches: List<Sketch>,
  smallest: Few,
) {
  cohort = sketched(sketches, smallest)
  for at, before in of_all(cohort) {
    var changed = copy cohort
    expect make(edit changed, offer(cohort, before.team) else continue)
    after = of_all(changed)[at]
    expect after.outlook == :meets and after.fit == :right
    if before.outlook == :meets and before.fit == :right {
      expect after.missing_skills.size < before.missing_skills.size
    }
  }
}

// Every class that one move or swap leads to, with the teams that it changes.
fn one_step_from(cohort: Cohort) -> List<(Cohort, List<Int>)> {
  var found = List<(Cohort, List<Int>)>()
  for student in cohort.students {
    for to in 1..=3 {
      if student.team == to { continue }
      var moved = copy cohort
      moved.place(student.id, to)
      from = student.team else {
        found.push((moved, [to]))
        continue
      }

      found.push((moved, [from, to]))
      for partner in cohort.members(to) {
        var swapped = copy moved
        swapped.place(partner.id, from)
        found.push((swapped, [from, to]))
      }
    }
  }

  found
}

fn has_coder(cohort: Cohort, team: Int) -> Bool {
  cohort.students.any(student => student.team == team and student.skills.has("Code"))
}

test "a team gets advice just when some move or swap would mend it" (
  sketches: List<Sketch>,
  smallest: Few,
) {
  cohort = sketched(sketches, smallest)
  safe = one_step_from(cohort).filter(((after, teams)) => teams.all(team => works(after, team)))
  for id in 1..=3 {
    can_be_mended = safe.any(((after, teams)) => {
      gains_coder = not has_coder(cohort, id) and has_coder(after, id)
      loses_coder = teams.any(team => has_coder(cohort, team) and not has_coder(after, team))
      teams.has(id) and (not works(cohort, id) or (gains_coder and not loses_coder))
    })

    expect (offer(cohort, id) is not none) == can_be_mended
  }
}

test "a broken pair is mended even at the cost of a skill" {
  first: List<Student> = [person("Ann", 9, 12), coder("Bo", 9, 12)]
  var cohort = cohort_of([first, [coder("Cy", 9, 12), person("Di", 9, 12)]], needs: needs_code)
  _ = cohort.add_pair(Pair { kind: :apart, one: 1, other: 2 })
  for id in [1, 3] { cohort.set_locked(id, true) }
  bo_for_di = Exchange { student: 2, from: 1, to: 2, partner: 4 }
  expect for_first_team(cohort) == bo_for_di and skills_lost(cohort, bo_for_di, 1) == ["Code"]

  // Another tab may lock someone after the suggestion was drawn.
  cohort.set_locked(4, true)
  expect not make(edit cohort, bo_for_di) and for_team(cohort, 1) == :ruled_out
}

fn keeps_pairs(cohort: Cohort, team: Int) -> Bool {
  cohort.members(team).all(member => broken_with(cohort, member.id).is_empty())
}

fn respects(before: Cohort, after: Cohort, teams: [Int]) -> Bool {
  before.students.all(one => not one.is_locked or after.students.has(one))
    and teams.all(team => keeps_pairs(after, team))
}

// Everyone is free at noon unless they're an odd one out, so that most teams can meet.
fn mostly_free(sketches: [Sketch]) -> List<Sketch> {
  sketches.map(one => if one.start == 3 {
    one
  } else {
    Sketch { ..one, extra_hours: 3, is_unknown: false }
  })
}

test "advice keeps the locks and the pairs, and blames them just when they're the reason" (
  sketches: [Sketch; 7],
  links: List<Link>,
  locked: (Number, Number),
  smallest: Few,
) {
  var cohort = paired(sketched(mostly_free(sketches), smallest), links[..min(links.size, 3)])
  for id in [locked.0, locked.1] { cohort.set_locked(id, true) }
  safe = one_step_from(cohort).filter(((after, teams)) => teams.all(team => works(after, team)))
  for id in 1..=3 {
    helpful = safe.filter(((after, teams)) => {
      gains_coder = not has_coder(cohort, id) and has_coder(after, id)
      loses_coder = teams.any(team => has_coder(cohort, team) and not has_coder(after, team))
      is_sound = works(cohort, id) and keeps_pairs(cohort, id)
      teams.has(id) and (not is_sound or (gains_coder and not loses_coder))
    })

    allowed = helpful.filter(((after, teams)) => respects(cohort, after, teams))
    match for_team(cohort, id) {
      :offered(exchange) => {
        var changed = copy cohort
        expect make(edit changed, exchange) and allowed.any(step => step.0 == changed)
      }
      :ruled_out => expect allowed.is_empty() and not helpful.is_empty()
      :lacking => expect helpful.is_empty()
    }
  }

  for student in cohort.students {
    suiting = safe
      .filter(((after, teams)) => respects(cohort, after, teams))
      .filter_map(((after, _)) => after.student(student.id)?.team)
    offers = for_student(cohort, student)
    for team in 1..=3 {
      expect offers.any(one => one.to == team) == (student.team != team and suiting.has(team))
    }
  }
}
