import ../rules/student { Student }
import ../rules/words { distinct }
import ./columns { Purpose }
import ./helpers { ann_in, correction, hours_of, pasted, reading }
import ./hours

// Questions that a form might ask, with Ann's answers, and what those give her. A comma ends a
// cell.
table Asked | kind: Purpose | headings: Str                  | cells: Str        | gives: Str {
  free      | :hours        | "Free?"                        | "Mon 1-2"         | "Mon 1–2 pm"
  classes   | :hours        | "Your classes meet"            | "Tue 1-2"         | "Tue 1–2 pm"
  cannot    | :hours        | "Impossible to meet [Fri]"     | "1-2"             | "Fri 1–2 pm"
  meetings  | :hours        | "Meeting 1,Meeting 2"          | "Sat 1-2,Sat 3-4" | "Sat 1–2 pm; Sat 3–4 pm"
  to_meet   | :hours        | "Available to meet"            | "Sun 1-2"         | "Sun 1–2 pm"
  by_day    | :hours        | "Free? [Mon],Free? [Tue]"      | "3-4,3-4"         | "Mon 3–4 pm; Tue 3–4 pm"
  online    | :hours        | "Free online? [Mon]"           | "5-6"             | "Mon 5–6 pm"
  days      | :hours        | "Wednesday,Thursday"           | "1-2,1-2"         | "Wed 1–2 pm; Thu 1–2 pm"
  has       | :skills       | "Skills you have"              | "Art; Law"        | "Art; Law"
  wants     | :skills       | "Skills to learn"              | "Code"            | "Code"
  numbered  | :skills       | "Skill 1,Skill 2"              | "Data,Film"       | "Data; Film"
  ticked    | :skills       | "Skills [Math],Skills [Sound]" | "Yes,Yes"         | "Math; Sound"
  likes     | :topics       | "Topics you like"              | "Bees; Maps"      | "Bees; Maps"
  avoids    | :topics       | "Topics to avoid"              | "Rent"            | "Rent"
  choices   | :topics       | "First choice,Second choice"   | "Air,Owls"        | "Air; Owls"
  ranked    | :topics       | "Rank [Soil],Rank [Tides]"     | "1,2"             | "Soil; Tides"
}

fn survey_of(form: [Asked]) -> Paste {
  headings = form.map(asked => ",{asked.headings}").join("")
  Paste { answers: "Name{headings}\nAnn{form.map(asked => ",{asked.cells}").join("")}" }
}

fn items(text: Str) -> List<Text> { text.split(';').list().map(item => Text(item.trim())) }

fn given(outcome: Outcome, kind: Purpose) -> List<Text> {
  ann = ann_in(outcome)
  match kind {
    :hours => ann.hours.map(week => items(hours.week_text(week))) else []
    :skills => ann.skills
    else => ann.topics
  }
}

test "in any form, a question is read just when it's picked, or alone of its kind and clear" (
  drawn: List<Asked>,
  clicks: List<(Asked, Bool)>,
) {
  form = distinct(drawn)
  var draft = survey_of(form), picked = Set<Asked>()
  for (asked, is_picked) in clicks {
    found = draft.applied_to(Cohort()).columns
    offered = rivals.among(found).first_where(one => one.kind == asked.kind) else continue
    at = form.filter(other => other.kind == asked.kind).find(asked) else continue
    draft.choices.pick(offered, offered.questions[at], is_picked, found)
    if is_picked { picked.add(asked) } else { picked.swap_remove(asked) }
  }

  outcome = draft.applied_to(Cohort())
  for kind in [Purpose.hours, :skills, :topics] {
    alike = form.filter(asked => asked.kind == kind)
    is_asked = alike.size > 1 or alike is [:classes | :cannot | :meetings]
    wanted = alike.filter(asked => not is_asked or picked.has(asked))
    expect given(outcome, kind).sorted() == wanted.flat_map(asked => items(asked.gives)).sorted()
    expect rivals.among(outcome.columns).any(one => one.kind == kind) == is_asked
  }
}

// The two Als are only told apart by their addresses.
table Pupil | in_survey: Str | on_list: Str {
  ann       | "Ann Lee,"     | "Lee, Ann"
  bo        | "bo,anonymous" | "Bo <bo@x.edu>"
  al        | "Al,al@x.edu"  | "Al <AL@x.edu>"
  other_al  | "Al,al2@x.edu" | "al2@x.edu"
}

// A row's cells in a grid of 6-8 and 8-10, and the hours that they give.
table Reply  | cells: Str   | gives: Str {
  skipped    | ","          | "unknown"
  monday     | "Mon,"       | "Mon 6–8 pm"
  friday     | "Fri,No"     | "Fri 6–8 pm"
  busy       | "No,No"      | "none"
  unreadable | "Mon maybe," | "unknown"
  in_doubt   | "Mon,Tue"    | "unknown"
}

type Step = paste(List<(Pupil, Reply)>, List<Pupil>) | correct(Pupil)
type Steps = List<Step> where it.size <= 6

data Expected { reply: Reply = :skipped, is_corrected: Bool = false }

test "after any pastes and corrections, each student has their last answer's hours" (steps: Steps) {
  var cohort = Cohort(), model = Map<Pupil, Expected>()
  for step in steps {
    match step {
      :paste(rows, listed) => {
        lines = rows.map(((pupil, reply)) => "\n{pupil.in_survey},{reply.cells}")
        draft = Paste {
          answers: "Name,Email,Free [6-8],Free [8-10]{lines.join("")}",
          class_list: listed.map(pupil => pupil.on_list).join("\n"),
        }

        // Ann's line has no address, so a repeat of it has to be removed.
        var outcome = draft.applied_to(cohort)
        if listed.count(pupil => pupil == :ann) > 1 {
          expect outcome.problem is not none and outcome.cohort == cohort
          class_list = distinct(listed).map(pupil => pupil.on_list).join("\n")
          outcome = Paste { ..draft, class_list }.applied_to(cohort)
        }

        cohort = outcome.cohort

        before = copy model
        for (pupil, reply) in rows + listed.map(pupil => (pupil, Reply.skipped)) {
          if reply == :skipped and model.has(pupil) { continue }
          is_corrected = before.get(pupil) == Expected { reply, is_corrected: true }
          model[pupil] = Expected { reply, is_corrected }
        }

        // She's told whenever an answer that she pasted is overruled.
        expect outcome.notes.any(note => note.contains("kept as your corrections"))
          == rows.any(((pupil, reply)) => reply != :skipped and model[pupil].is_corrected)
      }
      :correct(pupil) => {
        at = model.keys().find(pupil) else continue
        cohort.revise(Student { ..cohort.students[at], hours: hours.parse(correction) })
        model[pupil].is_corrected = true
      }
    }

    expect cohort.students.map(hours_of) == model.values()
      .map(one => Text(if one.is_corrected { correction } else { one.reply.gives }))
  }
}

test "a “not” in a heading counts, even if it's stressed" {
  expect reading("When can you *not* meet?", "Tue 1-2") == ("unknown", 1)
}

test "times when it's impossible to meet aren't taken for free hours" {
  expect reading("Times when it is impossible to meet", "Mon 2-4") == ("unknown", 1)
}

test "a check mark in a grid gives the skill" {
  outcome = pasted("Name,Skills [Coding],Skills [Design]\nAnn,{each("✓", "✔")},")
  expect ann_in(outcome).skills == ["Coding"]
}

// Cells with the same sense are one answer.
table Rating | text: Str   | sense: Str | starts_ticked: Bool {
  blank      | ""          | ""         | false
  yes        | "Yes"       | "yes"      | true
  shouted    | "YES"       | "yes"      | true
  y          | "y"         | "y"        | true
  x          | "X"         | "x"        | true
  boolean    | "TRUE"      | "true"     | true
  check      | "✓"         | "check"    | true
  heavy      | "✔"         | "heavy"    | true
  emoji      | "✔\u{fe0f}" | "heavy"    | true
  no         | "No"        | "no"       | false
  digit      | "1"         | "1"        | false
  high       | "Élevé"     | "high"     | false
  small      | "élevé"     | "high"     | false
}

type Rated = List<(Rating, Rating)> where it.size <= 5

test "any grid lists its answers, and gives a skill for just those that are ticked" (
  rows: Rated,
  clicks: List<(Rating, Bool)>,
  starts_afresh: Bool,
) {
  lines = List.filled_by(rows.size, at => "\nS{at},{rows[at].0.text},{rows[at].1.text},Some")
  var draft = Paste { answers: "Name,Skills [Art],Skills [Law],Skills [Film]{lines.join("")}" }
  draft.choices.corrections["Skills [Film]"] = :ignored
  answers = rows.flat_map(row => [row.0, row.1]).filter(rating => rating != :blank)
  firsts =
    distinct(answers.filter_map(one => answers.first_where(other => other.sense == one.sense)))

  // Each paste goes into the class that the last one made, so a skill has to be taken back too.
  var cohort = Cohort(), is_ticked = Map.of(Rating.all, one => (Text(one.sense), one.starts_ticked))
  for (clicked, is_on) in clicks {
    outcome = draft.applied_to(cohort)
    cohort = outcome.cohort
    expect outcome.ratings == firsts.map(one => Text(one.text))
    for at, (art, law) in rows {
      has = [("Art", art), ("Law", law)].filter(
        ((_, one)) => one != :blank and is_ticked.get(one.sense) == true
      )
      expect cohort.students[at].skills == has.map(((skill, _)) => Text(skill))
    }

    // It makes no difference whether the earlier ticks are still in the paste, or only saved.
    if starts_afresh { draft.choices.ticks = Ticks() }
    draft.choices.ticks.set(clicked.text, is_on)
    is_ticked[clicked.sense] = is_on
  }
}

// What a grid of topics may have in a row's label or in a cell. A place has its number, and one
// that's among other words is only a place in a cell.
table Entry    | text: Str              | place: Int? | is_among_words: Bool {
  digit        | "2"                    | 2           | false
  ordinal      | "3rd"                  | 3           | false
  spelled      | "Fourth choice"        | 4           | false
  remarked     | "1st (favorite)"       | 1           | false
  led          | "(at worst) Choice #5" | 5           | false
  counted      | "Sixth (of 9 (or so))" | 6           | false
  enclosed     | "(7)"                  | 7           | false
  explained    | "8 - least preferred"  | 8           | true
  picked       | "My 10th pick"         | 10          | true
  topic        | "Bees"                 | none        | false
  top          | "Top choice"           | none        | false
  remark       | "Maps (old)"           | none        | false
  number_first | "3D printing"          | none        | false
  number_last  | "Web3"                 | none        | false
  hyphenated   | "COVID-19"             | none        | false
  like_ordinal | "4thought"             | none        | false
  accented     | "2ème étage"           | none        | false
}

type Ranking = List<(Entry, Entry?)> where 2 <= it.size <= 4

test "every answer in a grid of topics is ranked in its place, or means nothing, or is quoted" (
  grid: Ranking,
) {
  var ranked = List<(Int, Text)>(), unplaced = List<Text>()
  for (label, answer) in grid {
    cell = answer else continue
    is_label_place = label.place is not none and not label.is_among_words
    match (cell.place, label.place) {
      // Nothing says which of two places is a topic.
      (some(_), _) if is_label_place => return
      (some(place), _) => ranked.push((place, label.text))
      (none, some(place)) if is_label_place => ranked.push((place, cell.text))
      else => unplaced.push("“{cell.text}” under “Topics [{label.text}]”")
    }
  }

  nothing = each("", "None", "n/a")
  headings = grid.map(((label, _)) => "\tTopics [{label.text}]").join("")
  cells = grid.map(((_, answer)) => "\t{answer?.text else nothing}").join("")
  outcome = pasted("Name\tFree{headings}\nAnn\tMon 2-4{cells}")
  expect ann_in(outcome).topics == distinct(ranked.sorted().map(((_, topic)) => topic))
  told = outcome.notes.join(" ")
  expect unplaced.all(quote => told.contains(quote))
  expect told.split_text(" under ").list().size == unplaced.size + 1
}

test "a CSV file is still split at its commas when its cells have more semicolons" {
  rows = List.filled_by(each(1, 2, 30), at => "\nS{at},Mon;Tue;Wed;Thu;Fri;")
  students = pasted("Name,Free [9-11am]{rows.join("")}").cohort.students
  expect students.map(one => one.hours) == rows.map(_ => some(hours.parse("Weekdays 9-11")))
}

test "the notes come in order, with the question about a namesake first and rankings last" {
  var cohort = pasted("Name\tEmail\tFree [6-8]\nAl\ta@x.edu\tMon\nBo\t\tMon").cohort
  cohort.revise(Student { ..cohort.students[1], hours: hours.parse("Sun 1-2") })
  rows = [
    "Name\tPreferred name\tFree [6-8]\tFree [8-10]\tTopics [Bees]\tTopics [Maps]",
    "Bo\tB\tMon\t\tTop choice\t2",
    "Cy\tC\tmaybe\t\t\t",
  ]
  outcome = pasted(rows.join("\n"), class_list: "Al b@x.edu c@x.edu", into: cohort)
  students = outcome.cohort.students
  expect students.map(one => "{one.name} {hours_of(one)}")
    == ["Al Mon 6–8 pm", "Bo Sun 1–2 pm", "Cy unknown", "Al unknown"]
  expect students[1].topics == ["Maps"]
  expect outcome.notes == [
    "This adds another Al, and Al (a@x.edu) already has hours. Check whose hours those are.",
    "“Preferred name” is left out, since it may not be the student's own name. If it is, set that column to Name.",
    "Add am or pm to the heading “Free [8-10]”. Until then, whoever ticked it is marked unknown.",
    "Line 1 of the class list has 2 emails, and only the first is read. Give each student a line.",
    "Cy is marked unknown. “maybe” isn't a day or a time.",
    "Hours that differ from the answer are kept as your corrections, for Bo. Check any that you didn't make.",
    "Bo's topics leave out what can't be ranked: “Top choice” under “Topics [Bees]”.",
  ]
}

test "she keeps her topics if none of her new answers can be placed" {
  earlier = pasted("Name,Free hours,Topics\nAnn,Mon 2-4,Cats")
  answers = "Name\tFree hours\tTopics [Bees]\tTopics [Maps]\nAnn\tTue 2-4\tTop choice\tNone"
  outcome = pasted(answers, into: earlier.cohort)
  expect hours_of(ann_in(outcome)) == "Tue 2–4 pm" and ann_in(outcome).topics == ["Cats"]
  expect outcome.notes is [note] and note.contains("“Top choice”")
}

test "a parenthesis that's never closed hides nothing, in a list or in a place" {
  rows = [
    "Name\tFree hours\tSkills\tTopics [1st (best]\tTopics [2nd (or (maybe) 3rd)]",
    "Ann\tMon 2-4\tArt (old, Law\tBees\tMaps",
  ]
  outcome = pasted(rows.join("\n"))
  expect ann_in(outcome).skills == ["Art (old", "Law"] and ann_in(outcome).topics == ["Maps"]
  expect outcome.notes is [note] and note.contains("“Bees”")
}
