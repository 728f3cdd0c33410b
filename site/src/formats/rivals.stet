// Questions are rivals if they all look like free hours, or like skills, or like topics. Only the
// instructor can say which of them to read. She's asked in the same way about a lone question
// that's unclear.
import ../rules/ratings { Ticks }
import ../rules/words { distinct }
import ./columns { Column, Purpose }
import ./questions { Question }

const kinds = [Purpose.hours, :skills, :topics]

pub data Rivals { key kind: Purpose, questions: List<Question> }

pub fn among(found: [Column]) -> List<Rivals> {
  // She's asked about a kind just when it has two questions or an unclear one, and is offered all.
  claim every column in found {
    is_asked_about(column, found) == any rivals in result { rivals.kind == column.guess }
  }

  claim every rivals in result {
    not rivals.questions.is_empty() and every question: Question {
      rivals.questions.has(question)
        == any column in found { column.guess == rivals.kind and column.question == question }
    }
  }

  claim every rivals in result {
    kinds.has(rivals.kind) and rivals == of_kind(found, rivals.kind)
  }

  kinds.map(kind => of_kind(found, kind)).filter(rivals => rivals.need_answer(found))
}

fn Rivals.need_answer(self, found: [Column]) -> Bool {
  @questions.size > 1 or found.any(column => column.guess == @kind and column.is_unclear)
}

spec fn is_asked_about(column: Column, found: [Column]) -> Bool {
  column.guess is :hours | :skills | :topics and any other in found {
    other.guess == column.guess and (other.question != column.question or other.is_unclear)
  }
}

// This goes by the guesses, so setting one rival's column by hand never lets another in unasked.
fn of_kind(found: [Column], kind: Purpose) -> Rivals {
  claim result.kind == kind
  claim every question: Question {
    result.questions.has(question)
      == any column in found { column.guess == kind and column.question == question }
  }

  claim every column in found {
    if column.guess == kind {
      (result.questions.size > 1)
        == any other in found { other.guess == kind and other.question != column.question }
    }
  }

  alike = distinct(questions_like(found, kind))
  prove if alike.size > 1 {
    alike[0] != alike[1] and alike.has(alike[0]) and alike.has(alike[1])
  }

  Rivals { kind, questions: alike }
}

fn questions_like(found: [Column], kind: Purpose) -> List<Question> {
  found.filter(column => column.guess == kind).map(column => column.question)
}

// The rivals that a pick is looked up by, before the columns have purposes, are those that are
// shown.
proof fn purposes_keep_questions(before: [Column], after: [Column], kind: Purpose) {
  require before.size == after.size
  require every i, column in before {
    column.guess == after[i].guess and column.question == after[i].question
  }

  claim questions_like(before, kind) == questions_like(after, kind)

  if before.size > 0 {
    purposes_keep_questions(before[..before.size - 1], after[..after.size - 1], kind)
  }
}

pub fn Rivals.columns_of(self, question: Question, found: [Column]) -> List<Column> {
  found.filter(column => column.guess == @kind and column.question == question)
}

// Those that are being read, whether they were picked or had a column set by hand.
pub fn Rivals.being_read(self, found: [Column]) -> List<Question> {
  @questions.filter(question => @columns_of(question, found).any(column => column.purpose == @kind))
}

// What the instructor has said about how to read a survey.
pub data Choices {
  // The purposes that she has set by hand, by the column's name.
  corrections: Map<Text, Purpose> = Map(),
  // A pick is kept with all of its rivals, so she's asked again if the survey's questions change.
  picks: Map<Rivals, List<Question>> = Map(),
  ticks: Ticks = Ticks(),
}

spec fn Choices.has_picked(self, rivals: Rivals, question: Question) -> Bool {
  @picks.get(rivals) is some(picked) and picked.has(question)
}

pub fn Choices.columns_for(self, headings: [Text]) -> List<Column> {
  claim result.size == headings.size
  claim every i, column in result {
    column == Column {
      ..Column(headings[i], column.name),
      purpose: column.purpose,
      is_set_by_hand: @corrections.has(column.name),
    }
  }

  // Setting one column by hand never sets another.
  claim every i, column in result {
    every j in 0..i { result[j].name != column.name }
  }

  // A column is read as she set it by hand, or else as it looks if she isn't asked about it.
  claim every column in result {
    match @corrections.get(column.name) {
      some(purpose) => column.purpose == purpose
      none => is_asked_about(column, result) or column.purpose == column.guess
    }
  }

  // Any other is read just when she has picked it, from the very rivals that she's shown.
  claim every rivals in among(result) {
    every column in result {
      if column.guess == rivals.kind and not @corrections.has(column.name) {
        column.purpose == if @has_picked(rivals, column.question) { rivals.kind } else { :ignored }
      }
    }
  }

  // Two different questions are pooled only if she picked both, or set one's column by hand.
  claim every a in result {
    every b in result {
      if a.purpose == b.purpose
          and a.purpose is :hours | :skills | :topics
          and a.question != b.question {
        @corrections.get(a.name) == a.purpose
          or @corrections.get(b.name) == b.purpose
          or any _, picked in @picks { picked.has(a.question) and picked.has(b.question) }
      }
    }
  }

  // What may be busy hours are never read as free ones unless she has said so.
  claim every column in result {
    if column.is_unclear and column.purpose == :hours {
      @corrections.get(column.name) == :hours
        or any _, picked in @picks { picked.has(column.question) }
    }
  }

  guessed = columns.under(headings)
  asked = among(guessed)
  found = guessed.map(column => Column {
    ..column,
    purpose: @purpose_of(column, asked),
    is_set_by_hand: @corrections.has(column.name),
  })

  prove every kind: Purpose { of_kind(found, kind) == of_kind(guessed, kind) } by {
    purposes_keep_questions(guessed, found, kind)
  }

  found
}

fn Choices.purpose_of(self, column: Column, asked: [Rivals]) -> Purpose {
  if @corrections.get(column.name) is some(purpose) { return purpose }
  rivals = asked.first_where(one => one.kind == column.guess) else return column.guess
  picked = @picks.get(rivals) else return :ignored
  if picked.has(column.question) { column.guess } else { :ignored }
}

pub fn Choices.has_answered(self, rivals: Rivals, found: [Column]) -> Bool {
  @picks.has(rivals) or not rivals.being_read(found).is_empty()
}

// This covers all of the question's columns, even those that were set by hand. Taking back the
// only pick leaves the rivals unanswered.
pub fn Choices.pick(
  edit self,
  rivals: Rivals,
  question: Question,
  is_picked: Bool,
  found: [Column],
) {
  claim every other: Question {
    @has_picked(rivals, other)
      == if other == question { is_picked } else { (old self).has_picked(rivals, other) }
  }

  claim every other: Rivals {
    other == rivals or @picks.get(other) == (old @picks).get(other)
  }

  for column in rivals.columns_of(question, found) { _ = @corrections.swap_remove(column.name) }
  var picked = (@picks.swap_remove(rivals) else []).filter(other => other != question)
  if is_picked { picked.push(question) }
  if not picked.is_empty() { @picks[rivals] = picked }
}

pub fn Choices.pick_none(edit self, rivals: Rivals, is_picked: Bool, found: [Column]) {
  claim every question: Question { not @has_picked(rivals, question) }
  claim @picks.has(rivals) == is_picked

  for question in rivals.being_read(found) { @pick(rivals, question, false, found) }
  if is_picked { @picks[rivals] = [] } else { _ = @picks.swap_remove(rivals) }
}
