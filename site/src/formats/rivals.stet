// Questions are rivals if they all look like free hours, or like skills, or like topics. Only the
// instructor can say which of them to read.
import ../rules/words { distinct }
import ./columns { Column, Purpose }
import ./questions { Question }

const kinds = [Purpose.hours, :skills, :topics]

pub data Rivals { key kind: Purpose, questions: List<Question> }

pub fn among(found: [Column]) -> List<Rivals> {
  kinds.map(kind => of_kind(found, kind)).filter(rivals => rivals.questions.size > 1)
}

// This goes by the guesses, so setting one rival's column by hand never lets another in unasked.
fn of_kind(found: [Column], kind: Purpose) -> Rivals {
  alike = found.filter(column => column.guess == kind)
  Rivals { kind, questions: distinct(alike.map(column => column.question)) }
}

pub fn Rivals.columns_of(self, question: Question, found: [Column]) -> List<Column> {
  found.filter(column => column.guess == @kind and column.question == question)
}

// Those that are being read, whether they were picked or had a column set by hand.
pub fn Rivals.being_read(self, found: [Column]) -> List<Question> {
  @questions.filter(question => @columns_of(question, found).any(column => column.purpose == @kind))
}

// What the instructor has said about how to read a survey.
pub data Choices {
  // The purposes that she has set by hand, by heading.
  corrections: Map<Text, Purpose> = Map(),
  // A pick is kept with all of its rivals, so she's asked again if the survey's questions change.
  picks: Map<Rivals, List<Question>> = Map(),
}

pub fn Choices.columns_for(self, headings: [Text]) -> List<Column> {
  // Two different questions are pooled only if she picked both, or set one's column by hand.
  claim every a in result {
    every b in result {
      if a.purpose == b.purpose
          and a.purpose is :hours | :skills | :topics
          and a.question != b.question {
        @corrections.get(a.heading) == a.purpose
          or @corrections.get(b.heading) == b.purpose
          or any _, picked in @picks { picked.has(a.question) and picked.has(b.question) }
      }
    }
  }

  guessed = headings.map(heading => Column(heading))
  guessed.map(column => Column { ..column, purpose: @purpose_of(column, guessed) })
}

fn Choices.purpose_of(self, column: Column, found: [Column]) -> Purpose {
  if @corrections.get(column.heading) is some(purpose) { return purpose }
  has_rival = kinds.has(column.guess)
    and found.any(other => other.guess == column.guess and other.question != column.question)
  if not has_rival { return column.guess }
  picked = @picks.get(of_kind(found, column.guess)) else return :ignored
  if picked.has(column.question) { column.guess } else { :ignored }
}

pub fn Choices.has_answered(self, rivals: Rivals, found: [Column]) -> Bool {
  @picks.has(rivals) or not rivals.being_read(found).is_empty()
}

// This covers all of the question's columns, even those that were set by hand. Taking back the
// only pick leaves the rivals unanswered.
pub fn Choices.pick(
  edit self,
  rivals: Rivals,
  question: Question,
  is_picked: Bool,
  found: [Column],
) {
  for column in rivals.columns_of(question, found) { _ = @corrections.swap_remove(column.heading) }
  var picked = (@picks.swap_remove(rivals) else []).filter(other => other != question)
  if is_picked { picked.push(question) }
  if not picked.is_empty() { @picks[rivals] = picked }
}

pub fn Choices.pick_none(edit self, rivals: Rivals, is_picked: Bool, found: [Column]) {
  for question in rivals.being_read(found) { @pick(rivals, question, false, found) }
  if is_picked { @picks[rivals] = [] } else { _ = @picks.swap_remove(rivals) }
}
