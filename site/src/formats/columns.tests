import ../rules/cohort { Cohort }
import ./helpers { ann_in, pasted, tabbed }
import ./paste { Outcome, Paste }

fn who(outcome: Outcome) -> List<Text> {
  outcome.cohort.students.map(one => "{one.name} <{one.email}>")
}

table OwnEmail | heading: Str {
  bare         | "Email"
  address      | "Email Address"
  yours        | "Your e-mail"
  school       | "School email"
  students     | "Student’s university EMAIL:"
  asked        | "What's your personal e-mail address? *"
  numbered     | "2. Please enter your own college email (campus address)"
}

test "a heading that asks for the student's email in plain words is read, with no note" {
  for own in OwnEmail.all {
    outcome = pasted(tabbed(["Name", own.heading, "Free"], ["Ann", "ann@x.edu", "Mon 2-4"]))
    expect (own, who(outcome), outcome.notes) == (own, ["Ann <ann@x.edu>"], [])
  }
}

// No plain word has a "q", so this is none of them, whatever else is drawn.
fn stranger(letters: [Char]) -> Text {
  "q{letters.filter(unicode.is_letter).map(letter => "{letter}").join("")}"
}

// The heading with one more word, in each way that it could be added.
fn with_word(heading: Str, word: Str) -> List<Text> {
  words = heading.words().list()
  List.filled_by(words.size + 1, at => (words[..at] + [word] + words[at..]).join(" "))
    + ["{heading} ({word})", "{heading} [{word}]", "{word}'s {heading}", "{heading} 2"]
}

// Whatever the column holds, and wherever it stands, the class is as if it weren't there.
fn expect_left_out(heading: Text, cell: Text, headings: [Text], cells: [Text]) {
  without = pasted(tabbed(headings, cells)).cohort
  for at in 0..=headings.size {
    outcome = pasted(
      tabbed(headings[..at] + [heading] + headings[at..], cells[..at] + [cell] + cells[at..])
    )
    expect (heading, who(outcome)) == (heading, who(Outcome { cohort: without }))
    expect outcome.cohort == without
    expect outcome.notes is [note] and note.starts_with("“{heading}” is left out")
  }
}

test "with any other word in its heading, an email is left out, with a note" (
  own: OwnEmail,
  letters: List<Char>,
) {
  for heading in with_word(own.heading, stranger(letters)) {
    expect_left_out(heading, "bo@x.edu", ["Name", "Free"], ["Ann", "Mon 2-4"])
    for email in ["anonymous", "ann@x.edu"] {
      expect_left_out(heading, "bo@x.edu", ["Name", "Email", "Free"], ["Ann", email, "Mon 2-4"])
    }
  }
}

test "she's told why a form whose only email is left out is refused" {
  outcome = pasted(tabbed(["Contact email", "Free"], ["ann@x.edu", "Mon 2-4"]))
  expect outcome.problem is not none
  expect outcome.notes is [note] and note.starts_with("“Contact email” is left out")
}

test "she's Ann Lee however the form asks, and isn't added again from the class list" {
  answers = each(
    "Last name,First name,Preferred name,Free hours\nLee,Ann,Annie,Mon 2-4",
    "Name,Surname,Free hours\nAnn,Lee,Mon 2-4",
    "Name,What is your name?,Free hours\nAnn Lee,Annie,Mon 2-4",
    "Name,What is your name?,Free hours\n,Ann Lee,Mon 2-4",
  )
  outcome = pasted(answers, class_list: each("", "Lee, Ann"))
  expect who(outcome) == ["Ann Lee <>"]
  expect ann_in(outcome).hours == hours.parse("Mon 2-4")
}

type Asks = whole | either | first | last

table OwnName  | heading: Str                    | asks: Asks {
  bare         | "Name"                          | :either
  student      | "Student"                       | :either
  asked        | "What is your name?"            | :either
  numbered     | "1) Student's name:"            | :either
  full         | "Full name"                     | :whole
  both         | "Name (first and last)"         | :whole
  with_surname | "Your name and surname"         | :whole
  first        | "First name"                    | :first
  given        | "Name [Given]"                  | :first
  last         | "LAST NAME"                     | :last
  family       | "Please enter your family name" | :last
  surname      | "Surname"                       | :last
}

test "a heading that asks for the student's name in plain words is read, with no note" {
  for own in OwnName.all {
    outcome = pasted(tabbed([own.heading, "Free"], ["Ann", "Mon 2-4"]))
    expect (own, who(outcome), outcome.notes) == (own, ["Ann <>"], [])
  }
}

test "with any other word in its heading, a name is left out, with a note" (
  own: OwnName,
  letters: List<Char>,
) {
  // With another word, "Student" never looked like a name.
  if own == :student { return }
  for word in [stranger(letters), "school"] {
    for heading in with_word(own.heading, word) {
      expect_left_out(heading, "Bo Chen", ["Name", "Free"], ["Ann Lee", "Mon 2-4"])
      expect_left_out(heading, "Bo", ["First name", "Surname", "Free"], ["Ann", "Lee", "Mon 2-4"])
    }
  }
}

type NameColumns = List<(OwnName, Bool)> where 1 <= it.size <= 5

test "whichever of her own names a form asks for, in any order, she's called by just one" (
  form: NameColumns,
) {
  has = Set.of(form.map(((own, _)) => own.asks))
  is_name_first = has.has(:last) and not has.has(:first)
  cells = form.map(((own, is_answered)) => Text(match own.asks {
    _ if not is_answered => ""
    :first => "Ann"
    :either if is_name_first => "Ann"
    :last => "Lee"
    else => "Ann Lee"
  }))

  given = ["Ann", "Lee"].filter(part => cells.any(cell => cell.contains(part)))
  outcome =
    pasted(tabbed(form.map(((own, _)) => Text(own.heading)) + ["Free"], cells + ["Mon 2-4"]))
  expect who(outcome) == if given.is_empty() { [] } else { ["{given.join(" ")} <>"] }
}

// The name that a row gives, with these columns set to Name by hand.
fn name_from(headings: Str, cells: Str, by_hand: Str) -> Text {
  var draft = Paste { answers: "{headings}\n{cells}" }
  for heading in by_hand.split(',') { draft.choices.corrections[heading] = :student }
  draft.applied_to(Cohort()).cohort.students[0].name
}

test name_from {
  "Full name,First name,Last name", "Ann Lee,Annie,Li", ""        => "Ann Lee"
  "Last name,Full name,First name", "Lee,Annie Li,Ann", ""        => "Ann Lee"
  "Name,First name,Last name", "Ann Lee,,Li", ""                  => "Ann Lee"
  "Name,Preferred name", "Ann Lee,Annie", "Preferred name"        => "Ann Lee Annie"
  "Last name,First name", "Lee,Ann", "Last name,First name"       => "Lee Ann"
  "Name,Your name", "Ann,Lee", "Your name"                        => "Ann Lee"
  "Nombre,Surname", "Ann,Lee", "Nombre"                           => "Ann Lee"
  "First name,Middle name,Last name", "Ann,Jo,Lee", "Middle name" => "Ann Jo Lee"
  "Last name,Middle name,First name", "Lee,Jo,Ann", "Middle name" => "Ann Jo Lee"
}

test "a column that's plainly about others has no note, unless it says “your email”" {
  outcome = pasted(
    tabbed(
      ["Name", "Partner's email", "Your email (for teammates)", "Team name", "Free hours"],
      ["Ann", "bo@x.edu", "ann@x.edu", "Reds", "Mon 2-4"],
    )
  )
  expect who(outcome) == ["Ann <>"] and ann_in(outcome).hours == hours.parse("Mon 2-4")
  expect outcome.notes is [note] and note.starts_with("“Your email (for teammates)” is left out")
}
