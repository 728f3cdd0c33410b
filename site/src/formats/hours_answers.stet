// Reads one row's answers about free hours, which may be spread over several columns.
import unicode
import ../rules/week { Week }
import ../rules/words { listed }
import ./answer { Answer, means_nothing }
import ./hours
import ./hours_tokens { Unreadable }
import ./questions
import ./written_hours { gives, marked_in_doubt, marked_under }

// There's no reason if only a heading is in doubt, since that has one note for all who ticked it.
pub type Reading = known(Week) | unknown(reason: Text?)

pub type HoursAnswer {
  pub readonly reading: Reading,
  // This is saved as the student's `written_hours`.
  pub readonly written: Text,
  // How this page and older ones word the answer, apart from any mark of doubt.
  pub readonly wordings: List<Text>,
}

// What's saved gives just the hours that were read, so those never look like a correction.
pub spec fn HoursAnswer.reads_back(self) -> Bool { gives(@written) == @reading.week() }

pub fn Reading.week(self) -> Week? {
  if self is :known(week) { week } else { none }
}

pub fn Reading.why_unknown(self) -> Text? {
  if self is :unknown(reason) { reason } else { none }
}

// This is none if they skipped the question.
pub fn hours_from(answers: [Answer]) -> HoursAnswer? {
  claim (result is none) == answers.is_empty()
  claim if result is some(answer) { answer.reads_back() }

  // A slot that's in doubt leaves them unknown, whatever else they ticked.
  claim if any offer in offers_among(answers.map(with_commas)) {
    offer.is_in_doubt or title_doubts(offer)
  } {
    result is some(answer) and answer.reading is :unknown(_)
  }

  if answers.is_empty() { return none }
  cells = answers.map(with_commas)
  together = added_up(cells)
  (wording, reading) = match note_on_fragment(cells, together) {
    some(note) => (by_column(answers), Reading.unknown(note))
    none => (together, reading_of(together))
  }

  // Older pages joined the cells just as they came.
  wordings: List<Text> = [wording, joined(answers)]
  offers = offers_among(cells)
  if offers.any(offer => offer.is_in_doubt or title_doubts(offer)) {
    reason = reason_for_doubt(offers, reading.why_unknown())
    return HoursAnswer { reading: :unknown(reason), written: marked_in_doubt(wording), wordings }
  }

  HoursAnswer { reading, written: wording, wordings }
}

fn reading_of(wording: Str) -> Reading {
  if gives(wording) is some(week) { :known(week) } else { :unknown(hours.problem_with(wording)) }
}

fn offers_among(answers: [Answer]) -> List<Answer> {
  answers.filter(answer => not means_nothing(answer.text))
}

// Whether its grid's title puts a time in doubt.
fn title_doubts(answer: Answer) -> Bool { answer.column.title_doubts(with_label(answer)) }

// Names each cell that has a slot in doubt, unless its heading has one, and then any other problem.
fn reason_for_doubt(offers: [Answer], problem: Text?) -> Text? {
  doubted = offers.filter(offer => not offer.is_in_doubt and title_doubts(offer))
  if doubted.is_empty() { return problem }
  "Add am or pm to {listed(doubted.map(offer => offer.quoted()))}. {problem else ""}".trim()
}

// Under a time, a semicolon only separates the days that were ticked. Anywhere else it ends a part.
fn with_commas(answer: Answer) -> Answer {
  label = answer.label else return answer
  tokens = hours_tokens.split(label) catch Unreadable(_) { return answer }
  if tokens is not [:time(_) | :part_of_day(_, _), ..] { return answer }
  Answer { ..answer, text: answer.text.replace(";", ",") }
}

// Answers are read as one text, so that one can be seen to be an exception to another.
fn added_up(answers: [Answer]) -> Text {
  text = joined(answers)
  if answers.size > 1 and hours.has_exception(text) { day_by_day(answers) else text } else { text }
}

fn joined(answers: [Answer]) -> Text {
  counted = answers.filter(answer => answer.label is none or not means_nothing(answer.text))
  if counted.is_empty() { "none" } else { counted.map(with_label).join("; ") }
}

// A grid's cell and its label, with the days first. If they don't go together, they give no hours.
fn with_label(answer: Answer) -> Text {
  match answer.label {
    some(label) if not completes(answer.text, label) => marked_under(answer.text, label)
    some(label) if questions.names_days(label) => "{label} {answer.text}"
    some(label) => "{answer.text} {label}"
    none => answer.text
  }
}

// The same hours with a part for each tick, if they're nothing but days that were ticked under
// times. Slots may overlap, and this keeps one from being taken for an exception to another.
fn day_by_day(answers: [Answer]) -> Text? {
  var parts = List<Text>()
  for answer in answers {
    label = try answer.label
    if means_nothing(answer.text) { continue }
    ticks = hours_tokens.split(answer.text) catch Unreadable(_) { return none }
    if ticks.is_empty() { return none }
    for tick in ticks {
      :days([day]) = tick else return none
      parts.push("{hours.day_names[day]} {label}")
    }
  }

  parts.join("; ")
}

// Whether a grid's cell gives just what its label lacks: times for a day, days for a time, or a
// tick for both. It may repeat the label. Words that aren't understood are left for `hours.parse`
// to name.
fn completes(cell: Str, label: Str) -> Bool {
  said = tokens_to_compare(cell) catch Unreadable(_) { return true }
  asked = tokens_to_compare(label) catch Unreadable(_) { return true }
  match asked {
    [] => true
    [:days(_)] => said is not [:days(_), ..] or said[0] == asked[0]
    [:days(_), ..] => said == asked or (said.is_empty() and unicode.lower(cell).contains("free"))
    else => {
      days_end = said.find_where(token => token is :time(_) | :part_of_day(_, _)) else said.size
      days_end > 0 and (days_end == said.size or said[days_end..] == asked)
    }
  }
}

// A cell that says "midnight" still repeats a label that says "12am".
fn tokens_to_compare(text: Str) -> List<hours_tokens.Token> {
  hours_tokens.split(text).map(token => match token {
    :time(time) => :time(hours_tokens.ClockTime { ..time, is_word: false })
    else => token
  })
}

// Once answers are added up, "2-4" would take the day of the one before it. So each of several has
// to be readable by itself too.
fn note_on_fragment(answers: [Answer], together: Str) -> Text? {
  if answers.size == 1 { return none }
  for offer in offers_among(answers) {
    problem = hours.problem_with(with_label(offer)) else continue

    // A grid that can't be read at all has a note already.
    if offer.label is none or gives(together) is not none {
      return "{offer.quoted()} can't be read by itself. {problem}"
    }
  }

  none
}

// Shows which column each answer came from.
fn by_column(answers: [Answer]) -> Text {
  claim answers.is_empty() or gives(result) is none

  answers.map(answer => marked_under(answer.text, answer.column.heading)).join("; ")
}
