import ../rules/cohort { Cohort }
import ./helpers { ann_in, reading }
import ./hours
import ./paste { Outcome, Paste }

// Questions that a form might ask, with Ann's answers, and what those give her. A comma ends a
// cell.
table Asked | kind: Purpose | headings: Str                  | cells: Str        | gives: Str {
  free      | :hours        | "Free?"                        | "Mon 1-2"         | "Mon 1–2 pm"
  classes   | :hours        | "Your classes meet"            | "Tue 1-2"         | "Tue 1–2 pm"
  cannot    | :hours        | "Impossible to meet [Fri]"     | "1-2"             | "Fri 1–2 pm"
  meetings  | :hours        | "Meeting 1,Meeting 2"          | "Sat 1-2,Sat 3-4" | "Sat 1–2 pm; Sat 3–4 pm"
  to_meet   | :hours        | "Available to meet"            | "Sun 1-2"         | "Sun 1–2 pm"
  by_day    | :hours        | "Free? [Mon],Free? [Tue]"      | "3-4,3-4"         | "Mon 3–4 pm; Tue 3–4 pm"
  online    | :hours        | "Free online? [Mon]"           | "5-6"             | "Mon 5–6 pm"
  days      | :hours        | "Wednesday,Thursday"           | "1-2,1-2"         | "Wed 1–2 pm; Thu 1–2 pm"
  has       | :skills       | "Skills you have"              | "Art; Law"        | "Art; Law"
  wants     | :skills       | "Skills to learn"              | "Code"            | "Code"
  numbered  | :skills       | "Skill 1,Skill 2"              | "Data,Film"       | "Data; Film"
  ticked    | :skills       | "Skills [Math],Skills [Sound]" | "Yes,Yes"         | "Math; Sound"
  likes     | :topics       | "Topics you like"              | "Bees; Maps"      | "Bees; Maps"
  avoids    | :topics       | "Topics to avoid"              | "Rent"            | "Rent"
  choices   | :topics       | "First choice,Second choice"   | "Air,Owls"        | "Air; Owls"
  ranked    | :topics       | "Rank [Soil],Rank [Tides]"     | "1,2"             | "Soil; Tides"
}

fn survey_of(form: [Asked]) -> Paste {
  headings = form.map(asked => ",{asked.headings}").join("")
  Paste { answers: "Name{headings}\nAnn{form.map(asked => ",{asked.cells}").join("")}" }
}

fn items(text: Str) -> List<Text> { text.split(';').list().map(item => Text(item.trim())) }

fn given(outcome: Outcome, kind: Purpose) -> List<Text> {
  ann = ann_in(outcome)
  match kind {
    :hours => ann.hours.map(week => items(hours.week_text(week))) else []
    :skills => ann.skills
    else => ann.topics
  }
}

test "in any form, a question is read just when it's picked, or alone of its kind and clear" (
  drawn: List<Asked>,
  clicks: List<(Asked, Bool)>,
) {
  form = distinct(drawn)
  var draft = survey_of(form), picked = Set<Asked>()
  for (asked, is_picked) in clicks {
    found = draft.applied_to(Cohort()).columns
    offered = among(found).first_where(one => one.kind == asked.kind) else continue
    at = form.filter(other => other.kind == asked.kind).find(asked) else continue
    draft.choices.pick(offered, offered.questions[at], is_picked, found)
    if is_picked { picked.add(asked) } else { picked.swap_remove(asked) }
  }

  outcome = draft.applied_to(Cohort())
  for kind in [Purpose.hours, :skills, :topics] {
    alike = form.filter(asked => asked.kind == kind)
    is_asked = alike.size > 1 or alike is [:classes | :cannot | :meetings]
    wanted = alike.filter(asked => not is_asked or picked.has(asked))
    expect given(outcome, kind).sorted() == wanted.flat_map(asked => items(asked.gives)).sorted()
    expect among(outcome.columns).any(one => one.kind == kind) == is_asked
  }
}

test "times when it's impossible to meet aren't taken for free hours" {
  expect reading("Times when it is impossible to meet", "Mon 2-4") == ("unknown", 1)
}
