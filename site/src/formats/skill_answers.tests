import ../rules/cohort { Cohort }
import ../rules/words { distinct }
import ./helpers { ann_in, pasted }
import ./paste { Paste }

test "a check mark in a grid gives the skill" {
  outcome = pasted("Name,Skills [Coding],Skills [Design]\nAnn,{each("✓", "✔")},")
  expect ann_in(outcome).skills == ["Coding"]
}

// Cells with the same sense are one answer.
table Rating | text: Str   | sense: Str | starts_ticked: Bool {
  blank      | ""          | ""         | false
  yes        | "Yes"       | "yes"      | true
  shouted    | "YES"       | "yes"      | true
  y          | "y"         | "y"        | true
  x          | "X"         | "x"        | true
  boolean    | "TRUE"      | "true"     | true
  check      | "✓"         | "check"    | true
  heavy      | "✔"         | "heavy"    | true
  emoji      | "✔\u{fe0f}" | "heavy"    | true
  no         | "No"        | "no"       | false
  digit      | "1"         | "1"        | false
  high       | "Élevé"     | "high"     | false
  small      | "élevé"     | "high"     | false
}

type Rated = List<(Rating, Rating)> where it.size <= 5

test "any grid lists its answers, and gives a skill for just those that are ticked" (
  rows: Rated,
  clicks: List<(Rating, Bool)>,
  starts_afresh: Bool,
) {
  lines = List.filled_by(rows.size, at => "\nS{at},{rows[at].0.text},{rows[at].1.text},Some")
  var draft = Paste { answers: "Name,Skills [Art],Skills [Law],Skills [Film]{lines.join("")}" }
  draft.choices.corrections["Skills [Film]"] = :ignored
  answers = rows.flat_map(row => [row.0, row.1]).filter(rating => rating != :blank)
  firsts =
    distinct(answers.filter_map(one => answers.first_where(other => other.sense == one.sense)))

  // Each paste goes into the class that the last one made, so a skill has to be taken back too.
  var cohort = Cohort(), is_ticked = Map.of(Rating.all, one => (Text(one.sense), one.starts_ticked))
  for (clicked, is_on) in clicks {
    outcome = draft.applied_to(cohort)
    cohort = outcome.cohort
    expect outcome.ratings == firsts.map(one => Text(one.text))
    for at, (art, law) in rows {
      has = [("Art", art), ("Law", law)].filter(
        ((_, one)) => one != :blank and is_ticked.get(one.sense) == true
      )
      expect cohort.students[at].skills == has.map(((skill, _)) => Text(skill))
    }

    // It makes no difference whether the earlier ticks are still in the paste, or only saved.
    if starts_afresh { draft.choices.ticks = Ticks() }
    draft.choices.ticks.set(clicked.text, is_on)
    is_ticked[clicked.sense] = is_on
  }
}
