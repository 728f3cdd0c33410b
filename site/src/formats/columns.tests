import ../rules/cohort { Cohort }
import ./paste { Outcome, Paste }

fn pasted(headings: [Text], cells: [Text]) -> Outcome {
  Paste { answers: "{headings.join("\t")}\n{cells.join("\t")}" }.applied_to(Cohort())
}

fn who(outcome: Outcome) -> List<Text> {
  outcome.cohort.students.map(one => "{one.name} <{one.email}>")
}

table OwnEmail | heading: Str {
  bare         | "Email"
  address      | "Email Address"
  yours        | "Your e-mail"
  school       | "School email"
  students     | "Student’s university EMAIL:"
  asked        | "What's your personal e-mail address? *"
  numbered     | "2. Please enter your own college email (campus address)"
}

test "a heading that asks for the student's email in plain words is read, with no note" {
  for own in OwnEmail.all {
    outcome = pasted(["Name", own.heading, "Free"], ["Ann", "ann@x.edu", "Mon 2-4"])
    expect (own, who(outcome), outcome.notes) == (own, ["Ann <ann@x.edu>"], [])
  }
}

// No plain word has a "q", so this is none of them, whatever else is drawn.
fn stranger(letters: [Char]) -> Text {
  "q{letters.filter(unicode.is_letter).map(letter => "{letter}").join("")}"
}

// The heading with one more word, in each way that it could be added.
fn with_word(heading: Str, word: Str) -> List<Text> {
  words = heading.words().list()
  List.filled_by(words.size + 1, at => (words[..at] + [word] + words[at..]).join(" "))
    + ["{heading} ({word})", "{heading} [{word}]", "{word}'s {heading}", "{heading} 2"]
}

// Whatever the column holds, and wherever it stands, the class is as if it weren't there.
fn expect_left_out(heading: Text, cell: Text, headings: [Text], cells: [Text]) {
  without = pasted(headings, cells).cohort
  for at in 0..=headings.size {
    outcome =
      pasted(headings[..at] + [heading] + headings[at..], cells[..at] + [cell] + cells[at..])
    expect (heading, who(outcome)) == (heading, who(Outcome { cohort: without }))
    expect outcome.cohort == without
    expect outcome.notes is [note] and note.starts_with("“{heading}” is left out")
  }
}

test "with any other word in its heading, an email is left out, with a note" (
  own: OwnEmail,
  letters: List<Char>,
) {
  for heading in with_word(own.heading, stranger(letters)) {
    expect_left_out(heading, "bo@x.edu", ["Name", "Free"], ["Ann", "Mon 2-4"])
    for email in ["anonymous", "ann@x.edu"] {
      expect_left_out(heading, "bo@x.edu", ["Name", "Email", "Free"], ["Ann", email, "Mon 2-4"])
    }
  }
}

test "she's told why a form whose only email is left out is refused" {
  outcome = pasted(["Contact email", "Free"], ["ann@x.edu", "Mon 2-4"])
  expect outcome.problem is not none
  expect outcome.notes is [note] and note.starts_with("“Contact email” is left out")
}

test "she's Ann Lee however the form asks, and isn't added again from the class list" {
  answers = each(
    "Last name,First name,Preferred name,Free hours\nLee,Ann,Annie,Mon 2-4",
    "Name,Surname,Free hours\nAnn,Lee,Mon 2-4",
    "Name,What is your name?,Free hours\nAnn Lee,Annie,Mon 2-4",
    "Name,What is your name?,Free hours\n,Ann Lee,Mon 2-4",
  )
  outcome = Paste { answers, class_list: each("", "Lee, Ann") }.applied_to(Cohort())
  expect who(outcome) == ["Ann Lee <>"]
  expect outcome.cohort.students[0].hours == hours.parse("Mon 2-4")
}
