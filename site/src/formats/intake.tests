import ./class_list
import ./helpers { add_rows, hours_of }
import ./hours
import ./sample

test "hours that were skipped or can't be read are unknown" {
  var cohort = Cohort()
  notes = add_rows(edit cohort, ["Ann,,Mon 2-4", "Bo", "Cy,,Mon maybe", "Di,,none"])
  expect add(edit cohort, class_list.read("ann\nEd")).is_empty()
  expect cohort.students.map(hours_of) == ["Mon 2–4 pm", "unknown", "unknown", "none", "unknown"]
  expect notes == ["Cy is marked unknown. “maybe” isn't a day or a time."]
}

test "a late answer finds its student, who stays on their team" {
  var cohort = sample.draft()
  _ = add_rows(edit cohort, [`"whitfield, sam",,Tue 1-3,"coding, CODING, Maps"`])
  sam = cohort.members(5)[2]
  expect cohort.students.size == 27 and sam.name == "Sam Whitfield"
  expect sam.hours == hours.parse("Tue 1-3") and sam.skills == ["Coding", "Maps"]
}

test "new hours replace the old ones, even if they can't be read" {
  var cohort = Cohort()
  _ = add_rows(edit cohort, ["Ann,,Mon 2-4", "Bo,,Mon 2-4"])
  _ = add_rows(edit cohort, ["Ann,,Tue 2-4", "Bo,,not Mondays now"])
  expect cohort.students.map(hours_of) == ["Tue 2–4 pm", "unknown"]
}
