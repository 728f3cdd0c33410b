// Turns rows that were pasted from a spreadsheet into each student's answers.
import unicode
import ../rules/student { Address }
import ./answer { Answer, means_nothing }
import ./cells { rows_in }
import ./columns { Column, Purpose }
import ./hours
import ./hours_tokens { Unreadable }
import ./identity { NamePart }
import ./questions
import ../rules/ratings { Ticks }
import ./rivals { Choices }
import ./skill_answers { skills_from }
import ./topic_answers { topics_from }

pub data Problem { message: Text }

// One student's answers, as they wrote them. Any but the name may be blank.
pub data Response {
  name: Text,
  email: Address? = none,
  hours: Text = "",
  // If `hours` had to be reworded, this is how an older page would have saved them.
  older_wording: Text? = none,
  // Names an answer that can't be read by itself, and says why. `hours` then can't be read either.
  fragment_note: Text? = none,
  // They gave a slot that could be am or pm, so `hours` mustn't be read.
  is_in_doubt: Bool = false,
  // Names each cell where they wrote such a slot, which its heading doesn't have.
  cells_in_doubt: List<Text> = [],
  // This is none if they gave no answer, and empty if none of their ratings is good enough.
  skills: List<Text>? = none,
  topics: List<Text> = [],
  // Names each cell in a grid of topics that has no place in their ranking.
  unplaced: List<Text> = [],
}

pub data Sheet {
  columns: List<Column>,
  rows: List<List<Text>>,
  slots_in_doubt: List<Int> = [],
  ticks: Ticks = Ticks(),
}

pub fn read_sheet(text: Str, choices: Choices = Choices {}) -> Sheet {
  var rows = rows_in(text) catch error {
    fail Problem { message: "Line {error.line} can't be read: {error.kind.message()}." }
  }

  if rows.is_empty() { return Sheet { columns: [], rows } }
  headings: List<Text> = rows.remove(0).map(cell => Text(unicode.trim(cell)))
  found = choices.columns_for(headings)
  Sheet {
    columns: found,
    rows,
    slots_in_doubt: columns.slots_in_doubt(found),
    ticks: choices.ticks,
  }
}

pub fn Sheet.responses(self) -> List<Response> {
  if not @columns.is_empty() and not @columns.any(column => column.purpose is :student | :email) {
    fail Problem { message: "No column has names in it. The first row has to be the headings." }
  }

  var found = List<Response>()
  for at, row in @rows {
    if row.all(cell => cell.is_blank()) { continue }
    if row[min(row.size, @columns.size)..].any(cell => not cell.is_blank()) {
      fail Problem {
        message: "Row {at + 2} has too many cells. Put quotes round any with a comma.",
      }
    }

    response = @response(row)
    if response.name.is_empty() { fail Problem { message: "Row {at + 2} has no name." } }
    found.push(response)
  }

  found
}

fn Sheet.response(self, row: [Text]) -> Response {
  email = @answers(row, :email).filter_map(answer => Address.of(answer.text)).first()
  name = name_from(@answers(row, :student), @columns_of(:student))
  cells = @answers(row, :hours)
  written = hours_from(cells)
  times = cells.map(with_commas)
  joined = added_up(times)
  offers = times.filter(answer => not means_nothing(answer.text))
  fragment_note = if times.size > 1 { note_on_fragment(offers, joined) } else { none }
  wording = if fragment_note is none { joined } else { kept_apart(cells) }
  doubted =
    offers.filter(answer => not answer.is_in_doubt and answer.column.title_doubts(as_hours(answer)))
  ranking = topics_from(@answers(row, :topics), @columns_of(:topics))
  Response {
    name: if name.is_empty() { email else "" } else { name },
    email,
    hours: wording,
    older_wording: if wording == written { none } else { some(written) },
    fragment_note,
    is_in_doubt: not doubted.is_empty() or offers.any(answer => answer.is_in_doubt),
    cells_in_doubt: doubted.map(answer => answer.quoted()),
    skills: skills_from(@answers(row, :skills), @ticks),
    topics: ranking.topics,
    unplaced: ranking.unplaced.map(answer => answer.quoted()),
  }
}

// Whatever is in the columns that are left out, a row gives the same name, address and answers.
pub proof fn left_out_changes_nothing(sheet: Sheet, row: [Text], other: [Text]) {
  require row.size == other.size
  require every at, column in sheet.columns {
    column.purpose == :ignored or row.get(at) == other.get(at)
  }

  claim if sheet.response(row) returns one and sheet.response(other) returns two { one == two }

  prove sheet.answers(row, :email) == sheet.answers(other, :email)
  prove sheet.answers(row, :student) == sheet.answers(other, :student)
  prove sheet.answers(row, :hours) == sheet.answers(other, :hours)
  prove sheet.answers(row, :skills) == sheet.answers(other, :skills)
  prove sheet.answers(row, :topics) == sheet.answers(other, :topics)
}

fn Sheet.columns_of(self, purpose: Purpose) -> List<Column> {
  @columns.filter(column => column.purpose == purpose)
}

fn Sheet.answers(self, row: [Text], purpose: Purpose) -> List<Answer> {
  var found = List<Answer>()
  for at, column in @columns {
    text = unicode.trim(row.get(at) else break)
    if column.purpose == purpose and not text.is_empty() {
      found.push(Answer {
        column,
        label: column.grid_label(),
        is_in_doubt: @slots_in_doubt.has(at),
        text,
      })
    }
  }

  found
}

// One name from the columns that were guessed, with any that were set by hand where they stand.
fn name_from(answers: [Answer], asked: [Column]) -> Text {
  chosen = one_name(answers.map(answer => part_in(answer.column, asked)))
  var pieces = List<Text>()
  for at, answer in answers {
    if answer.column.is_set_by_hand { pieces.push(answer.text) }

    // A first name changes places with a last name that stands before it.
    if chosen.sorted().find(at) is some(turn) { pieces.push(answers[chosen[turn]].text) }
  }

  pieces.join(" ")
}

// "Name" is the first name if the form asks for a last name, and for no other first one.
fn part_in(column: Column, asked: [Column]) -> NamePart? {
  if column.is_set_by_hand { return none }
  part = identity.name_part(column.heading)
  if part != :whole_or_first { return part }
  parts = asked.map(other => identity.name_part(other.heading))
  if parts.has(:last) and not parts.has(:first) { :first } else { :whole }
}

// The positions of the leftmost whole name, which may be a first name and then a last one. Half of
// a name only counts if there's no whole one.
fn one_name(parts: [NamePart?]) -> List<Int> {
  halves = [NamePart.first, :last].filter_map(half => parts.find(some(half)))
  whole = parts.find(some(:whole)) else return halves
  if halves is [first, last] and min(first, last) < whole { halves } else { [whole] }
}

// Under a time, a semicolon only separates the days that were ticked. Anywhere else it ends a part.
fn with_commas(answer: Answer) -> Answer {
  label = answer.label else return answer
  tokens = hours_tokens.split(label) catch Unreadable(_) { return answer }
  if tokens is not [:time(_) | :part_of_day(_, _), ..] { return answer }
  Answer { ..answer, text: answer.text.replace(";", ",") }
}

fn added_up(answers: [Answer]) -> Text {
  joined = hours_from(answers)
  if answers.size > 1 and hours.has_exception(joined) {
    day_by_day(answers) else joined
  } else {
    joined
  }
}

fn hours_from(answers: [Answer]) -> Text {
  offers = answers.filter(answer => answer.label is none or not means_nothing(answer.text))
  if offers.is_empty() and not answers.is_empty() { return "none" }
  offers.map(answer => as_hours(answer)).join("; ")
}

fn as_hours(answer: Answer) -> Text {
  match answer.label {
    // Brackets are never read as hours, so this makes the student unknown.
    some(label) if not completes(answer.text, label) => "{answer.text} [{label}]"
    some(label) if questions.names_days(label) => "{label} {answer.text}"
    some(label) => "{answer.text} {label}"
    none => answer.text
  }
}

// Answers are read as one text, so that one can be seen to be an exception to another. There "2-4"
// would take the day of the answer before it, so each has to be readable by itself too.
fn note_on_fragment(answers: [Answer], joined: Str) -> Text? {
  for answer in answers {
    problem = hours.problem_with(as_hours(answer)) else continue

    // A grid that can't be read at all has a note already.
    if answer.label is none or hours.if_readable(joined) is not none {
      return "{answer.quoted()} can't be read by itself. {problem}"
    }
  }

  none
}

// Shows which column each answer came from. The brackets keep this from being read as hours.
fn kept_apart(answers: [Answer]) -> Text {
  answers.map(answer => "{answer.text} [{answer.column.heading}]").join("; ")
}

// The same hours with a part for each tick, if they're nothing but days that were ticked under
// times. Slots may overlap, and this keeps one from being taken for an exception to another.
fn day_by_day(answers: [Answer]) -> Text? {
  var parts = List<Text>()
  for answer in answers {
    label = try answer.label
    if means_nothing(answer.text) { continue }
    ticks = hours_tokens.split(answer.text) catch Unreadable(_) { return none }
    if ticks.is_empty() { return none }
    for tick in ticks {
      :days([day]) = tick else return none
      parts.push("{hours.day_names[day]} {label}")
    }
  }

  parts.join("; ")
}

// Whether a grid's cell gives just what its label lacks: times for a day, days for a time, or a
// tick for both. It may repeat the label. Words that aren't understood are left for `hours.parse`
// to name.
fn completes(cell: Str, label: Str) -> Bool {
  said = tokens_to_compare(cell) catch Unreadable(_) { return true }
  asked = tokens_to_compare(label) catch Unreadable(_) { return true }
  match asked {
    [] => true
    [:days(_)] => said is not [:days(_), ..] or said[0] == asked[0]
    [:days(_), ..] => said == asked or (said.is_empty() and unicode.lower(cell).contains("free"))
    else => {
      days_end = said.find_where(token => token is :time(_) | :part_of_day(_, _)) else said.size
      days_end > 0 and (days_end == said.size or said[days_end..] == asked)
    }
  }
}

// A cell that says "midnight" still repeats a label that says "12am".
fn tokens_to_compare(text: Str) -> List<hours_tokens.Token> {
  hours_tokens.split(text).map(token => match token {
    :time(time) => :time(hours_tokens.ClockTime { ..time, is_word: false })
    else => token
  })
}

// Each different answer in the grids of skills, as it was first written.
pub fn Sheet.ratings(self) -> List<Text> {
  var found = Map<Text, Text>()
  for row in @rows {
    for answer in @answers(row, :skills) {
      if answer.label is not none {
        _ = found.get_or_insert(ratings.key_of(answer.text), answer.text)
      }
    }
  }

  found.values()
}
