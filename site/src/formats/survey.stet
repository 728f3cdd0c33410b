// Turns rows that were pasted from a spreadsheet into each student's answers.
import unicode
import ../rules/ratings { Ticks }
import ../rules/student { Address }
import ./answer { Answer }
import ./cells { rows_in }
import ./columns { Column, Purpose }
import ./hours_answers { HoursAnswer, hours_from }
import ./name_answers { name_from }
import ./rivals { Choices }
import ./skill_answers { skills_from }
import ./topic_answers { topics_from }

pub data Problem { message: Text }

// One student's answers. Any but the name may be blank.
pub data Response {
  name: Text,
  email: Address? = none,
  hours: HoursAnswer? = none,
  // This is none if they gave no answer, and empty if none of their ratings is good enough.
  skills: List<Text>? = none,
  topics: List<Text> = [],
  // Names each cell in a grid of topics that has no place in their ranking.
  unplaced: List<Text> = [],
}

pub data Sheet {
  columns: List<Column>,
  rows: List<List<Text>>,
  slots_in_doubt: List<Int> = [],
  ticks: Ticks = Ticks(),
}

pub fn read_sheet(text: Str, choices: Choices = Choices {}) -> Sheet {
  var rows = rows_in(text) catch error {
    fail Problem { message: "Line {error.line} can't be read: {error.kind.message()}." }
  }

  if rows.is_empty() { return Sheet { columns: [], rows } }
  headings: List<Text> = rows.remove(0).map(cell => Text(unicode.trim(cell)))
  found = choices.columns_for(headings)
  Sheet {
    columns: found,
    rows,
    slots_in_doubt: columns.slots_in_doubt(found),
    ticks: choices.ticks,
  }
}

pub fn Sheet.responses(self) -> List<Response> {
  claim if succeeds {
    every row in result {
      if row.hours is some(answer) { answer.reads_back() }
    }
  }

  if not @columns.is_empty() and not @columns.any(column => column.purpose is :student | :email) {
    fail Problem { message: "No column has names in it. The first row has to be the headings." }
  }

  var found = List<Response>()
  for at, row in @rows {
    if row.all(cell => cell.is_blank()) { continue }
    if row[min(row.size, @columns.size)..].any(cell => not cell.is_blank()) {
      fail Problem {
        message: "Row {at + 2} has too many cells. Put quotes round any with a comma.",
      }
    }

    response = @response(row)
    if response.name.is_empty() { fail Problem { message: "Row {at + 2} has no name." } }
    found.push(response)
  }

  found
}

fn Sheet.response(self, row: [Text]) -> Response {
  email = @answers(row, :email).filter_map(answer => Address.of(answer.text)).first()
  name = name_from(@answers(row, :student), @columns_of(:student))
  ranking = topics_from(@answers(row, :topics), @columns_of(:topics))
  Response {
    name: if name.is_empty() { email else "" } else { name },
    email,
    hours: hours_from(@answers(row, :hours)),
    skills: skills_from(@answers(row, :skills), @ticks),
    topics: ranking.topics,
    unplaced: ranking.unplaced.map(answer => answer.quoted()),
  }
}

// Whatever is in the columns that are left out, a row gives the same name, address and answers.
pub proof fn left_out_changes_nothing(sheet: Sheet, row: [Text], other: [Text]) {
  require row.size == other.size
  require every at, column in sheet.columns {
    column.purpose == :ignored or row.get(at) == other.get(at)
  }

  claim if sheet.response(row) returns one and sheet.response(other) returns two { one == two }

  prove sheet.answers(row, :email) == sheet.answers(other, :email)
  prove sheet.answers(row, :student) == sheet.answers(other, :student)
  prove sheet.answers(row, :hours) == sheet.answers(other, :hours)
  prove sheet.answers(row, :skills) == sheet.answers(other, :skills)
  prove sheet.answers(row, :topics) == sheet.answers(other, :topics)
}

fn Sheet.columns_of(self, purpose: Purpose) -> List<Column> {
  @columns.filter(column => column.purpose == purpose)
}

fn Sheet.answers(self, row: [Text], purpose: Purpose) -> List<Answer> {
  var found = List<Answer>()
  for at, column in @columns {
    text = unicode.trim(row.get(at) else break)
    if column.purpose == purpose and not text.is_empty() {
      found.push(Answer {
        column,
        label: column.grid_label(),
        is_in_doubt: @slots_in_doubt.has(at),
        text,
      })
    }
  }

  found
}

// Each different answer in the grids of skills, as it was first written.
pub fn Sheet.ratings(self) -> List<Text> {
  var found = Map<Text, Text>()
  for row in @rows {
    for answer in @answers(row, :skills) {
      if answer.label is not none {
        _ = found.get_or_insert(ratings.key_of(answer.text), answer.text)
      }
    }
  }

  found.values()
}
