import ../rules/cohort { Cohort }
import ../rules/words { distinct }
import ./helpers { hours_of, pasted }
import ./paste { Paste }

test "a class list has a name on each line" {
  expect read("Ann Lee\n\nLee, Bo <bo@example.edu>\ncy@example.edu,Cy") == [
    Response { name: "Ann Lee" },
    Response { name: "Lee, Bo", email: "bo@example.edu" },
    Response { name: "Cy", email: "cy@example.edu" },
  ]
}

test "no part of an address is left in a name, even if another address lies within it" {
  addresses = [each("di@x.edu", "odi@x.edu"), each("di@x.edu", "odi@x.edu", "di@x.edu.au")]
  expect read("Di {addresses.join(" ")}")[0].name == "Di"
}

test "punctuation in a class list doesn't make a second student" {
  class_list = each("Ann Lee (ann@x.edu)", `"Lee, Ann","ann@x.edu"`, "Ann Lee;ann@x.edu")
  draft = Paste { answers: "Name,Email,Free\nAnn Lee,ann@x.edu,Mon 2-4", class_list }
  expect draft.applied_to(Cohort()).cohort.students.size == 1
}

test "however a class list is laid out, it adds just the student who skipped the survey" {
  layout = each(
    "N <E>",
    "N (E)",
    "N [E]",
    "N,E",
    "N;E",
    "N\tE",
    "E N",
    "N <E>;",
    `"N","E"`,
    `"N" <E>`,
    `E,"N"`,
  )
  spelling = each("G Lee", "Lee, G", "G\u{a0}Lee")
  lines = ["Ann", "Bo"].map(given => {
    layout.replace("E", "{given}@x.edu").replace("N", spelling.replace("G", given))
  })

  outcome = pasted(
    "Name,Email,Free\nAnn Lee,{each("", "Ann@x.edu")},Mon 2-4",
    class_list: lines.join(each("\n", "\r\n")),
  )

  expect outcome.cohort.students.map(one => "{one.name} {one.email} {one.is_unknown()}") == [
    "Ann Lee Ann@x.edu false",
    "{if spelling.has(',') { "Lee, Bo" } else { "Bo Lee" }} Bo@x.edu true",
  ]
  expect outcome.notes.is_empty()
  expect pasted("", class_list: lines.join(", ")).notes.size == 1
}

test "she's told when a line of the class list has several students" {
  outcome = pasted("", class_list: "Ann <ann@x.edu>; Bo <bo@x.edu>; Cy <cy@x.edu>")
  expect outcome.notes == [
    "Line 1 of the class list has 3 emails, and only the first is read. Give each student a line.",
  ]
}

test "a class list that repeats a name is refused, unless each of those lines has an address" {
  answers = "Name\tFree hours\nAl\tMon 2-4\nBo\tMon 2-4"
  class_list = each("Al\nAl\nBo", "Al a1@x.example\nAl\nBo")
  refused = pasted(answers, class_list: class_list)
  expect refused.cohort.students.is_empty()
  expect refused.problem
    == "The class list has Al on more than one line. Add an email address to each of those lines, or remove a line."

  draft = Paste { answers, class_list: "Al a1@x.example\nAl a2@x.example\nBo" }
  students = draft.applied_to(Cohort()).cohort.students
  expect students.map(one => "{one.name} {hours_of(one)}")
    == ["Al unknown", "Al unknown", "Bo Mon 2–4 pm"]
}

table Line     | text: Str          | name: Str | mailbox: Str? {
  al           | "Al Lee"           | "al"      | none
  al_reversed  | "LEE,  al"         | "al"      | none
  al_a         | "Al Lee <a@x.edu>" | "al"      | "a"
  al_a_again   | "A@X.edu, al lee"  | "al"      | "a"
  al_b         | "Lee, Al b@x.edu"  | "al"      | "b"
  bo           | "Bo"               | "bo"      | none
  bo_c         | "Bo c@x.edu"       | "bo"      | "c"
  only_address | "d@x.edu"          | "d@"      | "d"
}

type Lines = List<Line> where it.size <= 5

test "a class list's lines are one student just when they share an address, or it's refused" (
  lists: List<Lines>,
) {
  var cohort = Cohort()
  for lines in lists {
    draft = Paste { class_list: lines.map(line => line.text).join("\n") }
    outcome = draft.applied_to(cohort)
    unclear = lines.filter(
      line => line.mailbox is none and lines.count(other => other.name == line.name) > 1
    )
    expect (outcome.problem is none) == unclear.is_empty()
    if outcome.problem is some(message) {
      expect outcome.cohort == cohort
      for line in Line.all {
        expect message.lower_ascii().contains(line.name)
          == unclear.any(one => one.name == line.name)
      }
    } else {
      people = distinct(lines.map(line => "{line.name} {line.mailbox else ""}"))
      expect draft.applied_to(Cohort()).cohort.students.size == people.size
      for mailbox in lines.filter_map(line => line.mailbox) {
        expect outcome.cohort.students.count(one => one.email.lower_ascii() == "{mailbox}@x.edu")
          == 1
      }
    }

    cohort = outcome.cohort
  }
}
