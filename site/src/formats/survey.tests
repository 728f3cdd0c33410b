import ./class_list
import ./helpers { pasted, responses_in }
import ./hours

// A lone answer about hours, which is saved just as it was typed.
fn typed(text: Text) -> HoursAnswer {
  answer = Answer { column: Column("Free", "Free"), label: none, is_in_doubt: false, text }
  found = hours_from([answer]) else panic("there's an answer")
  expect found.reading == :known(hours.parse(text))
  expect found.written == text and found.wordings.all(wording => wording == text)
  found
}

fn problem_with(lines: [Str]) -> Text {
  _ = responses_in(lines) catch problem { return problem.message }
  ""
}

test "rows are read from a spreadsheet or from a CSV file" {
  ann = Response {
    name: "Ann",
    hours: typed("Mon 2-4"),
    skills: ["Art", "Code"],
    topics: ["Bees", "Maps"],
  }

  expect responses_in([
    "Timestamp\tYour name\tWhen are you free?\tSkills\tTopics",
    "1/8\t Ann \tMon 2-4\tArt, Code\tBees > Maps",
  ]) == [ann]
  expect responses_in([
    "Name,Free hours,Skills,Topics",
    `Ann,Mon 2-4,"Art, Code",1. Bees; 2. Maps`,
    ",,,",
    "Bo",
  ]) == [ann, Response { name: "Bo" }]
}

test "a sheet that could be misread is refused" {
  expect problem_with(["Ann,Mon 2-4"]).starts_with("No column has names")
  expect problem_with(["Name,Free", "Ann,Mon 2-4", "Bo,Mon 9-5, except noon"])
    .starts_with("Row 3 has too many")
  expect problem_with(["Name,Free", ",Mon 2-4"]) == "Row 2 has no name."
  expect problem_with(["Name,Free", `Ann,"Mon`]).starts_with("Line 2 can't be read")
}

test "only an address can stand in for a name" {
  expect problem_with(["Email,Name,Free", "n/a,,Mon 2-4"]) == "Row 2 has no name."
  expect responses_in(["Email,Name,Your email", "anonymous,,ann@x.edu"])
    == [Response { name: "ann@x.edu", email: "ann@x.edu" }]
}

test "whatever is pasted, every response has a name" (text: Text) {
  expect class_list.read(text).all(response => not response.name.is_empty())
  responses = responses_in(["Name,Free,Skills,Topics", text]) catch _ { return }
  expect responses.all(response => not response.name.is_empty())
}

test "rows from a spreadsheet are split at their tabs, however many commas they have" {
  expect responses_in([
    "Name\tFree (as in Mon, Wed, Fri 2-4)",
    "Ann\tMon, Tue 2-4",
    "Bo\tMon, Wed 2-4",
  ])
    == [
      Response { name: "Ann", hours: typed("Mon, Tue 2-4") },
      Response { name: "Bo", hours: typed("Mon, Wed 2-4") },
    ]
}

table Cell | text: Str {
  word     | "Ann"
  pair     | "Mon, Tue"
  several  | "Mon, Wed, Fri, Sun"
  clauses  | "Mon 1-2; Tue 3-4; Fri 1-2"
  bars     | "Art | Law | Code"
}

type Rows = List<(Cell, Cell)> where 2 <= it.size <= 5

test "any sheet reads back as its cells, whether it's copied or saved as CSV" (drawn: Rows) {
  rows: List<List<Text>> = drawn.map(((left, right)) => [left.text, right.text])
  (separator, quote) = each(("\t", ""), (",", "\""), (";", "\""))
  lines = rows.map(row => row.map(cell => "{quote}{cell}{quote}").join(separator))
  sheet = read_sheet(lines.join("\n"))
  expect [sheet.columns.map(column => column.heading)] + sheet.rows == rows
}

test "a tab in one heading doesn't split a CSV file" {
  expect responses_in(["Name,1.\tWhen are you free?", "Ann,Mon 2-4"])
    == [Response { name: "Ann", hours: typed("Mon 2-4") }]
}

test "a CSV file is still split at its commas when its cells have more semicolons" {
  rows = List.filled_by(each(1, 2, 30), at => "\nS{at},Mon;Tue;Wed;Thu;Fri;")
  students = pasted("Name,Free [9-11am]{rows.join("")}").cohort.students
  expect students.map(one => one.hours) == rows.map(_ => some(hours.parse("Weekdays 9-11")))
}
