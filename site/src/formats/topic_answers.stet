// Reads one row's answers about topics as a ranking.
import ./answer { Answer, means_nothing }
import ./columns { Column }
import ./lists { split_list }
import ./places { place_and_topic }

pub data Ranking { topics: List<Text>, unplaced: List<Answer> }

// A ranking is a list in one cell, a column for each choice, or a grid that pairs topics with
// places.
pub fn topics_from(answers: [Answer], asked: [Column]) -> Ranking {
  // No answer in a grid is dropped in silence.
  claim every answer in answers {
    if answer.label is some(label) and not is_list(answer, asked) {
      result.topics.has(label)
        or result.topics.has(answer.text)
        or means_nothing(answer.text)
        or result.unplaced.has(answer)
    }
  }

  var numbered = List<(Int, Text)>(), choices = List<Text>(), unplaced = List<Answer>()
  for at, answer in answers {
    invariant every done in answers[..at] {
      if done.label is some(label) and not is_list(done, asked) {
        (any (_, topic) in numbered { topic == label or topic == done.text })
          or means_nothing(done.text)
          or unplaced.has(done)
      }
    }

    if is_list(answer, asked) {
      choices += split_list(answer.text)
    } else if means_nothing(answer.text) {
      continue
    } else if answer.label is some(label) {
      match place_and_topic(label, answer.text) {
        some(placed) => numbered.push(placed)
        none => unplaced.push(answer)
      }
    } else {
      choices.push(answer.text)
    }
  }

  Ranking { topics: numbered.sorted().map(((_, topic)) => topic) + choices, unplaced }
}

// A question about topics that has just one column holds a list of them.
fn is_list(answer: Answer, asked: [Column]) -> Bool {
  asked.count(column => column.question == answer.column.question) == 1
}
