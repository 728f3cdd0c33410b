// Tests of what pasting again does to hours that were corrected, or that an older page saved.
import ../rules/cohort { Cohort }
import ./helpers { add_rows, ann_in, correction, hours_of, pasted }
import ./paste { Paste }

const evenings = "Name,Free [6-8],Free [8-10]\nAnn,Fri,Mon"

// A class in which Ann has these hours, beside what she's saved as having written.
fn saved_with(free: Str, written: Str) -> Cohort {
  var cohort = Cohort()
  cohort.enroll(Student {
    id: 0,
    name: "Ann",
    hours: hours.if_readable(free),
    written_hours: written,
  })

  cohort
}

test "pasting an unreadable answer again keeps the instructor's correction" {
  var cohort = Cohort()
  _ = add_rows(edit cohort, ["Ann,,Mon 7-9"])
  cohort.revise(Student { ..cohort.students[0], hours: hours.parse("Mon 7-9pm") })
  expect add_rows(edit cohort, ["Ann,,Mon 7-9"]).is_empty()
  expect cohort.students.map(hours_of) == ["Mon 7–9 pm"]
}

test "pasting the whole sheet again doesn't bring back hours that she took away" {
  var cohort = Cohort()
  rows = ["Ann,,Fri 9-5", "Ann,,Mon 9-5"]
  _ = add_rows(edit cohort, rows)
  cohort.revise(Student { ..cohort.students[0], hours: hours.parse("Mon 2-4") })
  _ = add_rows(edit cohort, rows)
  expect cohort.students.map(hours_of) == ["Mon 2–4 pm"]
}

test "she can say by hand that a slot in doubt was the morning after all" {
  draft = Paste { answers: evenings }
  var cohort = draft.applied_to(Cohort()).cohort
  cohort.revise(Student { ..cohort.students[0], hours: hours.parse("Fri 6-8; Mon 8-10am") })
  expect draft.applied_to(cohort).cohort == cohort
}

test "pasting a slot that's in doubt takes back a guess at it, but never a correction" {
  // The second saves the same answer with the morning's hours, as older classes may have it.
  first = each(evenings, "Name,Free\nAnn,Fri 6-8; Mon 8-10")
  var cohort = pasted(first).cohort
  again = Paste { answers: evenings }
  expect hours_of(ann_in(again.applied_to(cohort))) == "unknown"
  cohort.revise(Student { ..cohort.students[0], hours: hours.parse("Mon 8-10pm") })
  expect hours_of(ann_in(again.applied_to(cohort))) == "Mon 8–10 pm"
}

test "pasting a grid of evenings again takes back the morning that an older page saved" {
  older = pasted("Name,Free\nAnn,Monday 8-10").cohort
  grid = each("[8-10]\nAnn,Monday", "[Monday]\nAnn,8-10")
  expect hours_of(ann_in(pasted("Name,Free evenings {grid}", into: older))) == "unknown"
}

test "pasting again takes back a day that an older page borrowed, but never a correction" {
  written_hours: Text = "Mon 9-11; 2-4"
  (saved, expected) = each((written_hours, "unknown"), (Text(correction), correction))
  var cohort = saved_with(saved, written_hours)
  draft = Paste { answers: "Name,Free 1,Free 2\nAnn,Mon 9-11,2-4" }
  for _ in 0..2 {
    cohort = draft.applied_to(cohort).cohort
    expect hours_of(cohort.students[0]) == expected
  }

  expect cohort.students[0].written_hours == "Mon 9-11 [Free 1]; 2-4 [Free 2]"
}

test "pasting again reads the semicolons that an older page didn't, but keeps a correction" {
  (saved, expected) = each(("", "Mon 9–11 am; Tue 9–11 am"), (correction, correction))
  written_hours: Text = "Monday;Tuesday 9-11am"
  var cohort = saved_with(saved, written_hours)
  draft = Paste { answers: "Name,Free [9-11am]\nAnn,Monday;Tuesday" }
  for _ in 0..2 {
    cohort = draft.applied_to(cohort).cohort
    expect hours_of(cohort.students[0]) == expected
  }
}

test "a correction outlasts a paste of overlapping ticks that an older page saved" {
  written_hours: Text = "Monday, Tuesday 9-11; Monday 10-12"
  var cohort = saved_with(correction, written_hours)
  draft = Paste { answers: "Name\tFree [9-11]\tFree [10-12]\nAnn\tMonday, Tuesday\tMonday" }
  for _ in 0..2 {
    cohort = draft.applied_to(cohort).cohort
    expect hours_of(cohort.students[0]) == correction
  }
}

test "hours that an older page guessed at stay when they're pasted again, and she's told" {
  (written, saved) =
    each(("Weekdays 9-5; Fri 9-12", "Weekdays 9-5"), ("Mon 9am-12am", "Mon 9am-midnight"))
  var cohort = saved_with(saved, written)
  outcome = pasted("Name,Free\nAnn,{written}", into: cohort)
  expect outcome.cohort == cohort
  expect outcome.notes is [note] and note.contains("kept as your corrections, for Ann")
}

test "she's told when pasting again keeps hours that an older page misread" {
  written_hours: Text = "Mon 01:00-03:00 PM"
  var cohort = saved_with("Mon 1am-3pm", written_hours)
  expect pasted("Name,Free\nAnn,{written_hours}", into: cohort).notes == [
    "Hours that differ from the answer are kept as your corrections, for Ann. Check any that you didn't make.",
  ]
}
