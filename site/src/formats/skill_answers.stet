// Reads one row's answers about skills, which are lists or a grid of ratings.
import ../rules/ratings { Ticks }
import ./answer { Answer }
import ./lists { split_list }

pub fn skills_from(answers: [Answer], ticks: Ticks) -> List<Text>? {
  // A grid gives a skill just when the answer is one that's ticked.
  claim every skill: Text {
    (result is some(skills) and skills.has(skill)) == any answer in answers {
      match answer.label {
        some(label) => label == skill and ticks.has(answer.text)
        none => split_list(answer.text).has(skill)
      }
    }
  }

  var found = List<Text>()
  for answer in answers {
    match answer.label {
      some(label) => if ticks.has(answer.text) { found.push(label) }
      none => found += split_list(answer.text)
    }
  }

  if found.is_empty() and answers.all(answer => answer.label is none) { none } else { found }
}
