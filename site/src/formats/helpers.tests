// Short ways to paste a survey, and to read back what came of it.
import ../rules/cohort { Cohort }
import ../rules/student { Student }
import ./hours
import ./intake
import ./notes { on_finding }
import ./paste { Outcome, Paste }
import ./rivals { Choices }
import ./survey { Response, read_sheet }

pub fn pasted(answers: Str, class_list: Str = "", into: Cohort = Cohort()) -> Outcome {
  Paste { answers, class_list }.applied_to(into)
}

pub fn tabbed(headings: [Text], cells: [Text]) -> Text {
  "{headings.join("\t")}\n{cells.join("\t")}"
}

pub fn hours_of(student: Student) -> Text { student.hours.map(hours.week_text) else "unknown" }

// The student in the first row.
pub fn ann_in(outcome: Outcome) -> Student { outcome.cohort.students[0] }

// Ann's hours after a paste of her one row, and how many notes there are.
pub fn reading(headings: Str, cells: Str) -> (Text, Int) {
  outcome = pasted("Name,{headings}\nAnn,{cells}")
  (hours_of(ann_in(outcome)), outcome.notes.size)
}

pub fn who(outcome: Outcome) -> List<Text> {
  outcome.cohort.students.map(one => "{one.name} <{one.email}>")
}

pub fn responses_in(lines: [Str], choices: Choices = Choices {}) -> List<Response> {
  read_sheet(lines.join("\n"), choices: choices).responses()
}

// Adds rows to a class without the rest of a paste, and returns just the notes on those rows.
pub fn add_rows(edit cohort: Cohort, rows: [Str]) -> List<Text> {
  responses = responses_in(["Name,Email,Free,Skills", rows.join("\n")])
  intake.add(edit cohort, responses).map(on_finding)
}

// Headings that ask for a student's own name, and the part of it that each asks for.
pub type Asks = whole | either | first | last

pub table OwnName | heading: Str                    | asks: Asks {
  bare            | "Name"                          | :either
  student         | "Student"                       | :either
  asked           | "What is your name?"            | :either
  numbered        | "1) Student's name:"            | :either
  full            | "Full name"                     | :whole
  both            | "Name (first and last)"         | :whole
  with_surname    | "Your name and surname"         | :whole
  first           | "First name"                    | :first
  given           | "Name [Given]"                  | :first
  last            | "LAST NAME"                     | :last
  family          | "Please enter your family name" | :last
  surname         | "Surname"                       | :last
}

// A grid's slot, with the hours that it means on its own, and whether those are a guess.
pub table Slot  | label: Str    | meaning: (Int, Int)? | is_guess: Bool {
  eight         | "8-10"        | (8, 10)              | true
  eight_to_nine | "8 to 9"      | (8, 9)               | true
  ten           | "10:00–12:00" | (10, 12)             | true
  twelve        | "12-2"        | (12, 14)             | true
  two           | "2-4"         | (14, 16)             | true
  six           | "6-8"         | (18, 20)             | true
  seven         | "7-9"         | none                 | true
  am_first      | "8am-10"      | (8, 10)              | false
  pm_last       | "8-10pm"      | (20, 22)             | false
  zero_first    | "08:00-10:00" | (8, 10)              | false
  thirteen_last | "11:00-13:00" | (11, 13)             | false
  morning       | "Morning"     | (9, 12)              | false
  evening       | "Evening"     | (17, 21)             | false
}

// Hours that the instructor enters, and that no answer gives.
pub const correction = "Sun 1–2 pm"
