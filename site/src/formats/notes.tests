import ./helpers { hours_of, pasted }
import ./hours

test "the notes come in order, with the question about a namesake first and rankings last" {
  var cohort = pasted("Name\tEmail\tFree [6-8]\nAl\ta@x.edu\tMon\nBo\t\tMon").cohort
  cohort.revise(Student { ..cohort.students[1], hours: hours.parse("Sun 1-2") })
  rows = [
    "Name\tPreferred name\tFree [6-8]\tFree [8-10]\tTopics [Bees]\tTopics [Maps]",
    "Bo\tB\tMon\t\tTop choice\t2",
    "Cy\tC\tmaybe\t\t\t",
  ]
  outcome = pasted(rows.join("\n"), class_list: "Al b@x.edu c@x.edu", into: cohort)
  students = outcome.cohort.students
  expect students.map(one => "{one.name} {hours_of(one)}")
    == ["Al Mon 6–8 pm", "Bo Sun 1–2 pm", "Cy unknown", "Al unknown"]
  expect students[1].topics == ["Maps"]
  expect outcome.notes == [
    "This adds another Al, and Al (a@x.edu) already has hours. Check whose hours those are.",
    "“Preferred name” is left out, since it may not be the student's own name. If it is, set that column to Name.",
    "Add am or pm to the heading “Free [8-10]”. Until then, whoever ticked it is marked unknown.",
    "Line 1 of the class list has 2 emails, and only the first is read. Give each student a line.",
    "Cy is marked unknown. “maybe” isn't a day or a time.",
    "Hours that differ from the answer are kept as your corrections, for Bo. Check any that you didn't make.",
    "Bo's topics leave out what can't be ranked: “Top choice” under “Topics [Bees]”.",
  ]
}
