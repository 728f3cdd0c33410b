// Guesses what each column of a survey holds, from its heading.
import unicode
import ../rules/week { Day }
import ./hours { Half, Stretch }
import ./identity
import ./questions { Question, grid_parts, mentions, names_days, padded }

pub table Purpose | label: Str {
  student         | "Name"
  email           | "Email"
  hours           | "Free hours"
  skills          | "Skills"
  topics          | "Topics"
  ignored         | "Leave out"
}

// `guess` is what the heading looks like, and `purpose` is how the column is read. `name` is the
// heading, with a number if an earlier column has it too.
pub data Column {
  heading: Text,
  name: Text,
  question: Question,
  guess: Purpose,
  // What it would be guessed to hold, if it plainly said that the name or email is the student's.
  may_be_anothers: Purpose?,
  // It looks like hours only because it speaks of meeting, so they may be busy ones.
  is_unclear: Bool,
  purpose: Purpose,
  is_set_by_hand: Bool = false,
  // The half of the day that its grid's title is about.
  half: Half?,
}

// A column is left out until `Choices.columns_for` has decided how to read it.
pub fn Column.new(heading: Str, name: Str) -> Column {
  // Only a heading of plain words is guessed to be the student's own name or email.
  claim result.guess != :student or identity.is_own_name(heading)
  claim result.guess != :email or identity.is_own_email(heading)

  subject = subject_of(heading)
  whose = match subject {
    :student => identity.whose_name(heading)
    :email => identity.whose_email(heading)
    else => :own
  }

  Column {
    heading,
    name,
    question: questions.of(heading),
    guess: if whose == :own { subject } else { :ignored },
    may_be_anothers: if whose == :unsure { some(subject) } else { none },
    is_unclear: subject == :hours and not says_free(heading),
    purpose: :ignored,
    half: half_named(heading),
  }
}

pub fn under(headings: [Text]) -> List<Column> {
  claim result.size == headings.size
  claim every i, column in result {
    column == Column(headings[i], column.name) and every j in 0..i { result[j].name != column.name }
  }

  var found = List<Column>()
  for heading in headings {
    var name = copy heading, count = 1
    while found.any(other => other.name == name) {
      count += 1
      name = "{heading} ({count})"
    }

    found.push(Column(heading, name))
  }

  found
}

const signs_of_busy = [
  "unavail", "unable", "busy", "conflict", "avoid", " bad ", "not ", "n't", "n’t", " cant ",
  "never", "least", " un-", "non-avail", "non-free",
]

// What a heading asks about, be it the student's own or someone else's.
fn subject_of(heading: Str) -> Purpose {
  text = padded(heading)
  if mentions(text, ["email", "e-mail"]) { return :email }
  if mentions(text, ["skill", "good at", "strength"]) { return :skills }
  if mentions(text, ["topic", "choice", " rank"]) { return :topics }

  // The hours when someone is busy must never be taken for free ones.
  says_not = unicode.split_where(text, letter => not unicode.is_letter(letter)).has("not")
  if says_not or mentions(text, signs_of_busy) { return :ignored }

  if says_free(heading) or text.contains(" meet") { return :hours }
  if mentions(text, [" name", "surname"]) or text == " student " { :student } else { :ignored }
}

fn says_free(heading: Str) -> Bool {
  text = padded(heading)
  mentions(text, [" free", "availab"]) or text == " hours " or names_days(heading)
}

// This is none unless a grid's title names just one part of the day. It goes by whole words, since
// a fortnight isn't a night.
fn half_named(heading: Str) -> Half? {
  title = unicode.lower((try grid_parts(heading)).0)
  words = unicode.split_where(title, letter => not unicode.is_letter(letter))
  singular = words.map(word => word.strip_suffix("s") else word)
  match (singular.has("morning"), singular.has("afternoon"), singular.any(means_evening)) {
    (true, false, false) => :am
    (false, true, false) | (false, false, true) => :pm
    else => none
  }
}

fn means_evening(word: Str) -> Bool {
  word is "evening" | "night" | "weeknight" | "tonight" | "nighttime" | "nightly"
}

// Whether the text has a time that would be guessed to start in the wrong half of the day.
pub fn Column.title_doubts(self, text: Str) -> Bool {
  @half is some(half) and hours.stretches_in(text).any(one => one.is_in_doubt_during(half))
}

// The label of this column's row in a grid. A column that's headed by a day has that for its label.
pub fn Column.grid_label(self) -> Text? {
  if names_days(@heading) { return @heading }
  (try grid_parts(@heading)).1
}

// The positions of the columns of hours whose slots could be am or pm. A slot is compared with its
// title, and with all those to its left that have its grid and its days, even if they're left out.
pub fn slots_in_doubt(found: [Column]) -> List<Int> {
  var doubted = List<Int>(), seen = Map<(Text, List<Day>), List<Stretch>>()
  for at, column in found {
    (title, label) = grid_parts(column.heading) else continue
    (days, stretches) = hours.read_slot(label) else continue
    edit earlier = seen.get_or_insert((unicode.name_key(title), days), [])
    is_in_doubt = column.title_doubts(label) or stretches.any(one => one.is_in_doubt_after(earlier))
    if column.purpose == :hours and is_in_doubt { doubted.push(at) }
    earlier.extend(stretches)
  }

  doubted
}
