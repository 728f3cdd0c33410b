import ./class_list
import ./helpers { responses_in }
import ./hours

// A lone answer about hours, which is saved just as it was typed.
fn typed(text: Text) -> HoursAnswer {
  answer = Answer { column: Column("Free", "Free"), label: none, is_in_doubt: false, text }
  found = hours_from([answer]) else panic("there's an answer")
  expect found.reading == :known(hours.parse(text))
  expect found.written == text and found.wordings.all(wording => wording == text)
  found
}

fn problem_with(lines: [Str]) -> Text {
  _ = responses_in(lines) catch problem { return problem.message }
  ""
}

test "rows are read from a spreadsheet or from a CSV file" {
  ann = Response {
    name: "Ann",
    hours: typed("Mon 2-4"),
    skills: ["Art", "Code"],
    topics: ["Bees", "Maps"],
  }

  expect responses_in([
    "Timestamp\tYour name\tWhen are you free?\tSkills\tTopics",
    "1/8\t Ann \tMon 2-4\tArt, Code\tBees > Maps",
  ]) == [ann]
  expect responses_in([
    "Name,Free hours,Skills,Topics",
    `Ann,Mon 2-4,"Art, Code",1. Bees; 2. Maps`,
    ",,,",
    "Bo",
  ]) == [ann, Response { name: "Bo" }]
}

test "topics can have a column for each choice, or a rank for each topic" {
  expect responses_in(["Name,First choice,Second choice", `Ann,"Maps, old",Bees`])[0].topics
    == ["Maps, old", "Bees"]
  expect responses_in(["Name,Rank [Bees],Rank [Maps],Rank [Owls]", "Ann,2nd,1st,"])[0].topics
    == ["Maps", "Bees"]
}

test "a list of topics is still a list when another question is read beside it" {
  var choices = Choices {}
  choices.corrections["More"] = :topics
  sheet =
    read_sheet("Name\tChoice 1\tChoice 2\tMore\nAnn\tOwls, old\tAir\tBees, Maps", choices: choices)
  expect sheet.responses()[0].topics == ["Owls, old", "Air", "Bees", "Maps"]
}

test "a column of busy hours isn't taken for free ones" {
  heading = each(
    "Unavailable",
    "Unable to meet",
    "When are you NOT free?",
    "When can't you meet?",
    "Busy [Monday]",
  )
  expect responses_in(["Name,{heading}", "Ann,Mon 2-4"]) == [Response { name: "Ann" }]
}

test "a sheet that could be misread is refused" {
  expect problem_with(["Ann,Mon 2-4"]).starts_with("No column has names")
  expect problem_with(["Name,Free", "Ann,Mon 2-4", "Bo,Mon 9-5, except noon"])
    .starts_with("Row 3 has too many")
  expect problem_with(["Name,Free", ",Mon 2-4"]) == "Row 2 has no name."
  expect problem_with(["Name,Free", `Ann,"Mon`]).starts_with("Line 2 can't be read")
}

test "only an address can stand in for a name" {
  expect problem_with(["Email,Name,Free", "n/a,,Mon 2-4"]) == "Row 2 has no name."
  expect responses_in(["Email,Name,Your email", "anonymous,,ann@x.edu"])
    == [Response { name: "ann@x.edu", email: "ann@x.edu" }]
}

test "whatever is pasted, every response has a name" (text: Text) {
  expect class_list.read(text).all(response => not response.name.is_empty())
  responses = responses_in(["Name,Free,Skills,Topics", text]) catch _ { return }
  expect responses.all(response => not response.name.is_empty())
}

test "rows from a spreadsheet are split at their tabs, however many commas they have" {
  expect responses_in([
    "Name\tFree (as in Mon, Wed, Fri 2-4)",
    "Ann\tMon, Tue 2-4",
    "Bo\tMon, Wed 2-4",
  ])
    == [
      Response { name: "Ann", hours: typed("Mon, Tue 2-4") },
      Response { name: "Bo", hours: typed("Mon, Wed 2-4") },
    ]
}

table Cell | text: Str {
  word     | "Ann"
  pair     | "Mon, Tue"
  several  | "Mon, Wed, Fri, Sun"
  clauses  | "Mon 1-2; Tue 3-4; Fri 1-2"
  bars     | "Art | Law | Code"
}

type Rows = List<(Cell, Cell)> where 2 <= it.size <= 5

test "any sheet reads back as its cells, whether it's copied or saved as CSV" (drawn: Rows) {
  rows: List<List<Text>> = drawn.map(((left, right)) => [left.text, right.text])
  (separator, quote) = each(("\t", ""), (",", "\""), (";", "\""))
  lines = rows.map(row => row.map(cell => "{quote}{cell}{quote}").join(separator))
  sheet = read_sheet(lines.join("\n"))
  expect [sheet.columns.map(column => column.heading)] + sheet.rows == rows
}

test "a tab in one heading doesn't split a CSV file" {
  expect responses_in(["Name,1.\tWhen are you free?", "Ann,Mon 2-4"])
    == [Response { name: "Ann", hours: typed("Mon 2-4") }]
}

test "a heading that says “not” is left out, however it's punctuated" {
  word = each("*not* ", "NOT ", "(not) ", "_not_ ", "not-", "not\u{a0}", "non-", "un-")
  expect responses_in(["Name,Times {word}{each("free", "available")}", "Ann,Mon 2-4"])
    == [Response { name: "Ann" }]
}

test "a grid of topics may have the places for its rows" {
  expect responses_in([
    "Name,Topics [1st choice],Topics [2nd choice]",
    "Ann,Bees,3D maps",
  ])[0].topics == ["Bees", "3D maps"]
}

test "a ranking reads back in its order, however the form lays it out" {
  titles: List<Text> = ["Bees", "3D maps", "First aid"]
  order = each([0, 1, 2], [0, 2, 1], [1, 0, 2], [1, 2, 0], [2, 0, 1], [2, 1, 0])
  ranked = order.map(at => titles[at])
  places = each(
    "1,2,3",
    "1st,2nd,3rd",
    "First choice,Second choice,Third choice",
    "Choice #1,Choice #2,Choice #3",
  )
    .split(',')
    .list()
  place_of = titles.map(title => ranked.find(title) else panic("every topic is ranked"))
  (headings, cells) = each(
    (Text("Topics"), ranked.join(" > ")),
    (Text("Topics"), place_of.map(place => "{place + 1}. {ranked[place]}").join("; ")),
    (places.map(place => "Topic {place}").join(","), ranked.join(",")),
    (places.map(place => "Topics [{place}]").join(","), ranked.join(",")),
    (titles.map(title => "Topics [{title}]").join(","), place_of.map(at => places[at]).join(",")),
  )
  expect responses_in(["Name,{headings}", "Ann,{cells}"])[0].topics == ranked
}

test "a list isn't cut inside parentheses" {
  rows = responses_in([
    "Name\tFree hours\tSkills\tTopics",
    "Ann\tMon 2-4\tPython (>3 years), Art\tEnergy (wind, solar), Bees",
    "Bo\tMon 2-4\tCoding (C; R), Design\tMaps (old, Bees",
  ])
  expect rows[0].skills == ["Python (>3 years)", "Art"]
  expect rows[0].topics == ["Energy (wind, solar)", "Bees"]
  expect rows[1].skills == ["Coding (C; R)", "Design"] and rows[1].topics == ["Maps (old", "Bees"]
}

test "a topic with a number stays a topic under a row that's a place" {
  expect responses_in([
    "Name,Topics [1st (best)],Topics [2nd]",
    "Ann,Apollo 11,2048 (game)",
  ])[0].topics == ["Apollo 11", "2048 (game)"]
}
