import ./helpers { Few, Sketch, cohort_of, names, person, sketched, unknown, works }

// Cy is an evening person on a morning team, and Flo is free all day.
fn morning_and_evening() -> Cohort {
  cohort_of([
    [person("Ann", 9, 12), person("Bo", 10, 13), person("Cy", 18, 21)],
    [person("Di", 17, 20), person("Ed", 18, 22), person("Flo", 9, 21)],
  ])
}

const cy_for_flo = Exchange { student: 3, from: 1, to: 2, partner: 6 }

test "a full team can only be joined by a swap that suits both teams" {
  var cohort = morning_and_evening()
  expect safe_for(cohort, cohort.students[2]) == [cy_for_flo]
  expect make(edit cohort, cy_for_flo)
  expect names(cohort.members(1)) == "Ann Bo Flo" and names(cohort.members(2)) == "Cy Di Ed"
}

test "a plain move needs room on one team and enough people left on the other" {
  var cohort = morning_and_evening()
  cohort.needs = cohort.needs.with_largest(4)
  expect safe_for(cohort, cohort.students[2])
    == [Exchange { student: 3, from: 1, to: 2 }, cy_for_flo]
  cohort.needs = cohort.needs.with_smallest(3)
  expect safe_for(cohort, cohort.students[2]) == [cy_for_flo]
}

test "an exchange that's out of date is refused" {
  var cohort = morning_and_evening()
  expect make(edit cohort, cy_for_flo)
  expect not make(edit cohort, cy_for_flo)
}

test "no exchange counts on someone whose hours are unknown" {
  var cohort = morning_and_evening()
  cohort.revise(Student { ..unknown("Di"), id: 4 })
  expect cohort.students.all(student => safe_for(cohort, student).is_empty())
}

test "an exchange is found just when making it by hand would work" (
  sketches: List<Sketch>,
  smallest: Few,
) {
  cohort = sketched(sketches, smallest)
  for student in cohort.students {
    from = student.team else continue
    found = safe_for(cohort, student)
    for to in 1..=3 {
      for partner in cohort.members(to).map(member => some(member.id)) + [none] {
        var after = copy cohort
        after.place(student.id, to)
        if partner is some(id) { after.place(id, from) }
        is_found = found.has(Exchange { student: student.id, from, to, partner })
        expect is_found == (from != to and works(after, from) and works(after, to))
      }
    }
  }
}
