import ../rules/cohort { Cohort }
import ../rules/student { Address }
import ./helpers { OwnName, ann_in, pasted, responses_in, tabbed, who }
import ./hours
import ./paste { Outcome, Paste }
import ./survey { Response }

// No plain word has a "q", so this is none of them, whatever else is drawn.
fn stranger(letters: [Char]) -> Text {
  "q{letters.filter(unicode.is_letter).map(letter => "{letter}").join("")}"
}

// The heading with one more word, in each way that it could be added.
fn with_word(heading: Str, word: Str) -> List<Text> {
  words = heading.words().list()
  List.filled_by(words.size + 1, at => (words[..at] + [word] + words[at..]).join(" "))
    + ["{heading} ({word})", "{heading} [{word}]", "{word}'s {heading}", "{heading} 2"]
}

// Whatever the column holds, and wherever it stands, the class is as if it weren't there.
fn expect_left_out(heading: Text, cell: Text, headings: [Text], cells: [Text]) {
  without = pasted(tabbed(headings, cells)).cohort
  for at in 0..=headings.size {
    outcome = pasted(
      tabbed(headings[..at] + [heading] + headings[at..], cells[..at] + [cell] + cells[at..])
    )
    expect (heading, who(outcome)) == (heading, who(Outcome { cohort: without }))
    expect outcome.cohort == without
    expect outcome.notes is [note] and note.starts_with("“{heading}” is left out")
  }
}

table OwnEmail | heading: Str {
  bare         | "Email"
  address      | "Email Address"
  yours        | "Your e-mail"
  school       | "School email"
  students     | "Student’s university EMAIL:"
  asked        | "What's your personal e-mail address? *"
  numbered     | "2. Please enter your own college email (campus address)"
}

test "a heading that asks for the student's email in plain words is read, with no note" {
  for own in OwnEmail.all {
    outcome = pasted(tabbed(["Name", own.heading, "Free"], ["Ann", "ann@x.edu", "Mon 2-4"]))
    expect (own, who(outcome), outcome.notes) == (own, ["Ann <ann@x.edu>"], [])
  }
}

test "with any other word in its heading, an email is left out, with a note" (
  own: OwnEmail,
  letters: List<Char>,
) {
  for heading in with_word(own.heading, stranger(letters)) {
    expect_left_out(heading, "bo@x.edu", ["Name", "Free"], ["Ann", "Mon 2-4"])
    for email in ["anonymous", "ann@x.edu"] {
      expect_left_out(heading, "bo@x.edu", ["Name", "Email", "Free"], ["Ann", email, "Mon 2-4"])
    }
  }
}

test "she's told why a form whose only email is left out is refused" {
  outcome = pasted(tabbed(["Contact email", "Free"], ["ann@x.edu", "Mon 2-4"]))
  expect outcome.problem is not none
  expect outcome.notes is [note] and note.starts_with("“Contact email” is left out")
}

test "a heading that asks for the student's name in plain words is read, with no note" {
  for own in OwnName.all {
    outcome = pasted(tabbed([own.heading, "Free"], ["Ann", "Mon 2-4"]))
    expect (own, who(outcome), outcome.notes) == (own, ["Ann <>"], [])
  }
}

test "with any other word in its heading, a name is left out, with a note" (
  own: OwnName,
  letters: List<Char>,
) {
  // With another word, "Student" never looked like a name.
  if own == :student { return }
  for word in [stranger(letters), "school"] {
    for heading in with_word(own.heading, word) {
      expect_left_out(heading, "Bo Chen", ["Name", "Free"], ["Ann Lee", "Mon 2-4"])
      expect_left_out(heading, "Bo", ["First name", "Surname", "Free"], ["Ann", "Lee", "Mon 2-4"])
    }
  }
}

test "a question about someone else never changes who a row is from" {
  who = each("partner", "teammate", "team member", "classmate", "friend", "advisor", "parent")
  heading = each("{who}'s _", "_ of a {who}", "Your {who}’s _")
    .replace("_", each("name", "e-mail", "Email"))
  (email, other) = (each("", "ann@x.edu"), "Bo bo@x.edu")
  expect responses_in(["{heading},Name,Your email", "{other},Ann,{email}"])
    == [Response { name: "Ann", email: Address.of(email) }]
}

test "a student's hours don't go to the partner whose email she gave" {
  draft = Paste {
    answers: "Name,Email,Free,Email of a partner\nBo,bo@x.edu,,\nAnn,,Mon 2-4,bo@x.edu",
  }

  expect draft.applied_to(Cohort()).cohort.students.map(one => "{one.name} {one.is_unknown()}")
    == ["Bo true", "Ann false"]
}

test "a column that's plainly about others has no note, unless it says “your email”" {
  outcome = pasted(
    tabbed(
      ["Name", "Partner's email", "Your email (for teammates)", "Team name", "Free hours"],
      ["Ann", "bo@x.edu", "ann@x.edu", "Reds", "Mon 2-4"],
    )
  )
  expect who(outcome) == ["Ann <>"] and ann_in(outcome).hours == hours.parse("Mon 2-4")
  expect outcome.notes is [note] and note.starts_with("“Your email (for teammates)” is left out")
}
