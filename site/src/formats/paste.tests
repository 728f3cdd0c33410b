import ../rules/student { Student }
import ../rules/week { Span, Week }
import ../rules/words { distinct }
import ./columns { Purpose }
import ./helpers { ann_in, hours_of, pasted, reading }
import ./hours

// Questions that a form might ask, with Ann's answers, and what those give her. A comma ends a
// cell.
table Asked | kind: Purpose | headings: Str                  | cells: Str        | gives: Str {
  free      | :hours        | "Free?"                        | "Mon 1-2"         | "Mon 1–2 pm"
  classes   | :hours        | "Your classes meet"            | "Tue 1-2"         | "Tue 1–2 pm"
  cannot    | :hours        | "Impossible to meet [Fri]"     | "1-2"             | "Fri 1–2 pm"
  meetings  | :hours        | "Meeting 1,Meeting 2"          | "Sat 1-2,Sat 3-4" | "Sat 1–2 pm; Sat 3–4 pm"
  to_meet   | :hours        | "Available to meet"            | "Sun 1-2"         | "Sun 1–2 pm"
  by_day    | :hours        | "Free? [Mon],Free? [Tue]"      | "3-4,3-4"         | "Mon 3–4 pm; Tue 3–4 pm"
  online    | :hours        | "Free online? [Mon]"           | "5-6"             | "Mon 5–6 pm"
  days      | :hours        | "Wednesday,Thursday"           | "1-2,1-2"         | "Wed 1–2 pm; Thu 1–2 pm"
  has       | :skills       | "Skills you have"              | "Art; Law"        | "Art; Law"
  wants     | :skills       | "Skills to learn"              | "Code"            | "Code"
  numbered  | :skills       | "Skill 1,Skill 2"              | "Data,Film"       | "Data; Film"
  ticked    | :skills       | "Skills [Math],Skills [Sound]" | "Yes,Yes"         | "Math; Sound"
  likes     | :topics       | "Topics you like"              | "Bees; Maps"      | "Bees; Maps"
  avoids    | :topics       | "Topics to avoid"              | "Rent"            | "Rent"
  choices   | :topics       | "First choice,Second choice"   | "Air,Owls"        | "Air; Owls"
  ranked    | :topics       | "Rank [Soil],Rank [Tides]"     | "1,2"             | "Soil; Tides"
}

fn survey_of(form: [Asked]) -> Paste {
  headings = form.map(asked => ",{asked.headings}").join("")
  Paste { answers: "Name{headings}\nAnn{form.map(asked => ",{asked.cells}").join("")}" }
}

fn items(text: Str) -> List<Text> { text.split(';').list().map(item => Text(item.trim())) }

fn given(outcome: Outcome, kind: Purpose) -> List<Text> {
  ann = ann_in(outcome)
  match kind {
    :hours => ann.hours.map(week => items(hours.week_text(week))) else []
    :skills => ann.skills
    else => ann.topics
  }
}

test "in any form, a question is read just when it's picked, or alone of its kind and clear" (
  drawn: List<Asked>,
  clicks: List<(Asked, Bool)>,
) {
  form = distinct(drawn)
  var draft = survey_of(form), picked = Set<Asked>()
  for (asked, is_picked) in clicks {
    found = draft.applied_to(Cohort()).columns
    offered = rivals.among(found).first_where(one => one.kind == asked.kind) else continue
    at = form.filter(other => other.kind == asked.kind).find(asked) else continue
    draft.choices.pick(offered, offered.questions[at], is_picked, found)
    if is_picked { picked.add(asked) } else { picked.swap_remove(asked) }
  }

  outcome = draft.applied_to(Cohort())
  for kind in [Purpose.hours, :skills, :topics] {
    alike = form.filter(asked => asked.kind == kind)
    is_asked = alike.size > 1 or alike is [:classes | :cannot | :meetings]
    wanted = alike.filter(asked => not is_asked or picked.has(asked))
    expect given(outcome, kind).sorted() == wanted.flat_map(asked => items(asked.gives)).sorted()
    expect rivals.among(outcome.columns).any(one => one.kind == kind) == is_asked
  }
}

// A grid's slot, with the hours that it means on its own, and whether those are a guess.
table Slot      | label: Str    | meaning: (Int, Int)? | is_guess: Bool {
  eight         | "8-10"        | (8, 10)              | true
  eight_to_nine | "8 to 9"      | (8, 9)               | true
  ten           | "10:00–12:00" | (10, 12)             | true
  twelve        | "12-2"        | (12, 14)             | true
  two           | "2-4"         | (14, 16)             | true
  six           | "6-8"         | (18, 20)             | true
  seven         | "7-9"         | none                 | true
  am_first      | "8am-10"      | (8, 10)              | false
  pm_last       | "8-10pm"      | (20, 22)             | false
  zero_first    | "08:00-10:00" | (8, 10)              | false
  thirteen_last | "11:00-13:00" | (11, 13)             | false
  morning       | "Morning"     | (9, 12)              | false
  evening       | "Evening"     | (17, 21)             | false
}

type Grid = List<(Slot, Bool)> where 1 <= it.size <= 6

test "in any grid, she has the slots that she ticked, or is unknown if one is in doubt" (
  grid: Grid,
) {
  headings = grid.map(((slot, _)) => "\tFree? [{slot.label}]").join("")
  cells = grid.map(((_, is_ticked)) => if is_ticked { "\tMonday" } else { "\tNo" }).join("")
  outcome = pasted("Name{headings}\nAnn{cells}")

  var spans = List<Span>(), is_known = true, latest = 0
  for (slot, is_ticked) in grid {
    (from, to) = slot.meaning else {
      if is_ticked { is_known = false }
      continue
    }

    if slot.is_guess and from < latest {
      expect outcome.notes.any(note => note.contains("“Free? [{slot.label}]”"))
      if is_ticked { is_known = false }
    }

    if is_ticked { spans.push(Span { day: 0, from: from * 2, to: to * 2 }) }
    latest = max(latest, from)
  }

  expect ann_in(outcome).hours == if is_known { some(Week.from_spans(spans)) } else { none }
}

test "a slot is only compared with those of its own grid and day" {
  expect reading("Free in week 1 [6-8],Free in week 2 [8-10]", ",Mon") == ("Mon 8–10 am", 0)
  expect reading("Free [8-10],Busy [6-8],Busy [8-10]", "Mon,,Tue") == ("Mon 8–10 am", 0)
  expect reading("Free [Mon 6-8],Free [Tue 8-10]", "Busy,Free") == ("Tue 8–10 am", 0)
  expect reading("Free [Mon 6-8],Free [Mon 8-10]", "Busy,Free") == ("unknown", 1)
}

const evenings = "Name,Free [6-8],Free [8-10]\nAnn,Fri,Mon"

test "leaving out the slot before one settles nothing, but one that's left out isn't read" {
  (heading, expected) = each(("Free [6-8]", "unknown"), ("Free [8-10]", "Fri 6–8 pm"))
  var draft = Paste { answers: evenings }
  draft.choices.corrections[heading] = :ignored
  expect hours_of(ann_in(draft.applied_to(Cohort()))) == expected
}

test "pasting a slot that's in doubt takes back a guess at it, but never a correction" {
  // The second saves the same answer with the morning's hours, as older classes may have it.
  first = each(evenings, "Name,Free\nAnn,Fri 6-8; Mon 8-10")
  var cohort = pasted(first).cohort
  again = Paste { answers: evenings }
  expect hours_of(ann_in(again.applied_to(cohort))) == "unknown"
  cohort.revise(Student { ..cohort.students[0], hours: hours.parse("Mon 8-10pm") })
  expect hours_of(ann_in(again.applied_to(cohort))) == "Mon 8–10 pm"
}

test "she can say by hand that a slot in doubt was the morning after all" {
  draft = Paste { answers: evenings }
  var cohort = draft.applied_to(Cohort()).cohort
  cohort.revise(Student { ..cohort.students[0], hours: hours.parse("Fri 6-8; Mon 8-10am") })
  expect draft.applied_to(cohort).cohort == cohort
}

// The two Als are only told apart by their addresses.
table Pupil | in_survey: Str | on_list: Str {
  ann       | "Ann Lee,"     | "Lee, Ann"
  bo        | "bo,anonymous" | "Bo <bo@x.edu>"
  al        | "Al,al@x.edu"  | "Al <AL@x.edu>"
  other_al  | "Al,al2@x.edu" | "al2@x.edu"
}

// A row's cells in a grid of 6-8 and 8-10, and the hours that they give.
table Reply  | cells: Str   | gives: Str {
  skipped    | ","          | "unknown"
  monday     | "Mon,"       | "Mon 6–8 pm"
  friday     | "Fri,No"     | "Fri 6–8 pm"
  busy       | "No,No"      | "none"
  unreadable | "Mon maybe," | "unknown"
  in_doubt   | "Mon,Tue"    | "unknown"
}

type Step = paste(List<(Pupil, Reply)>, List<Pupil>) | correct(Pupil)
type Steps = List<Step> where it.size <= 6

data Expected { reply: Reply = :skipped, is_corrected: Bool = false }

const correction = "Sun 1–2 pm"

test "after any pastes and corrections, each student has their last answer's hours" (steps: Steps) {
  var cohort = Cohort(), model = Map<Pupil, Expected>()
  for step in steps {
    match step {
      :paste(rows, listed) => {
        lines = rows.map(((pupil, reply)) => "\n{pupil.in_survey},{reply.cells}")
        draft = Paste {
          answers: "Name,Email,Free [6-8],Free [8-10]{lines.join("")}",
          class_list: listed.map(pupil => pupil.on_list).join("\n"),
        }

        // Ann's line has no address, so a repeat of it has to be removed.
        var outcome = draft.applied_to(cohort)
        if listed.count(pupil => pupil == :ann) > 1 {
          expect outcome.problem is not none and outcome.cohort == cohort
          class_list = distinct(listed).map(pupil => pupil.on_list).join("\n")
          outcome = Paste { ..draft, class_list }.applied_to(cohort)
        }

        cohort = outcome.cohort

        before = copy model
        for (pupil, reply) in rows + listed.map(pupil => (pupil, Reply.skipped)) {
          if reply == :skipped and model.has(pupil) { continue }
          is_corrected = before.get(pupil) == Expected { reply, is_corrected: true }
          model[pupil] = Expected { reply, is_corrected }
        }

        // She's told whenever an answer that she pasted is overruled.
        expect outcome.notes.any(note => note.contains("kept as your corrections"))
          == rows.any(((pupil, reply)) => reply != :skipped and model[pupil].is_corrected)
      }
      :correct(pupil) => {
        at = model.keys().find(pupil) else continue
        cohort.revise(Student { ..cohort.students[at], hours: hours.parse(correction) })
        model[pupil].is_corrected = true
      }
    }

    expect cohort.students.map(hours_of) == model.values()
      .map(one => Text(if one.is_corrected { correction } else { one.reply.gives }))
  }
}

test "the times in a heading aren't given to someone who didn't tick them" {
  expect reading("When are you free? [9am-9pm]", "Tue 1-2") == ("unknown", 1)
  expect reading("Free [Mon 9-10],Free [Tue 9-10]", "Free,/") == ("unknown", 1)
  expect reading("Monday,Tuesday", "Wed 2-4,") == ("unknown", 1)
}

test "a cell gives hours only if it completes its heading" {
  label = each("Tue", "2-4", "Evening", "Tue 2-4")
  cell = each("Tue", "Wed", "2-4", "Evening", "Tue 2-4", "Wed 1-2", "Tue morning", "Free", "/", "F")
  offered = match (label, cell) {
    ("Tue", "2-4" | "Tue 2-4") | ("2-4", "Tue" | "Tue 2-4") => "Tue 2–4 pm"
    ("Tue 2-4", "Free" | "Tue 2-4") => "Tue 2–4 pm"
    ("Tue", "Evening") | ("Evening", "Tue") => "Tue 5–9 pm"
    ("Tue", "Tue morning") => "Tue 9 am–12 pm"
    ("2-4", "Wed") => "Wed 2–4 pm"
    ("2-4", "F") => "Fri 2–4 pm"
    ("Evening", "Wed") => "Wed 5–9 pm"
    ("Evening", "F") => "Fri 5–9 pm"
    else => ""
  }

  // The columns on either side mustn't lend it a day or a time.
  expect reading("Free [Mon],Free [{label}],Free [Sun]", "1-2,{cell},1-2")
    == if offered == "" { ("unknown", 1) } else { ("Mon 1–2 pm; {offered}; Sun 1–2 pm", 0) }
}

test "a “not” in a heading counts, even if it's stressed" {
  expect reading("When can you *not* meet?", "Tue 1-2") == ("unknown", 1)
}

test "she's told when pasting again keeps hours that an older page misread" {
  var cohort = Cohort()
  written_hours: Text = "Mon 01:00-03:00 PM"
  cohort.enroll(Student { id: 0, name: "Ann", hours: hours.parse("Mon 1am-3pm"), written_hours })
  expect pasted("Name,Free\nAnn,{written_hours}", into: cohort).notes == [
    "Hours that differ from the answer are kept as your corrections, for Ann. Check any that you didn't make.",
  ]
}

test "slots that overlap add up, whichever days are ticked" {
  slots = [("9-11", 9, 11), ("10-12", 10, 12), ("All day", 9, 21)]
  ticks = slots.map(_ => Text(each("No", "Monday", "Tuesday", "Monday, Tuesday")))
  var spans = List<Span>()
  for at, (_, from, to) in slots {
    for day, name in ["Monday", "Tuesday"] {
      if ticks[at].contains(name) { spans.push(Span { day, from: from * 2, to: to * 2 }) }
    }
  }

  headings = slots.map(slot => "Free [{slot.0}]").join(",")
  expect reading(headings, ticks.map(days => "\"{days}\"").join(","))
    == (hours.week_text(Week.from_spans(spans)), 0)
}

test "hours that are typed into a grid may be an exception too" {
  expect reading("Free [Weekdays],Free [Friday]", "9-5,9-12") == ("unknown", 1)
  expect reading("Free [9-5],Free [9-12]", "Weekdays,Fri") == ("unknown", 1)
}

test "a correction outlasts a paste of overlapping ticks that an older page saved" {
  var cohort = Cohort()
  written_hours: Text = "Monday, Tuesday 9-11; Monday 10-12"
  cohort.enroll(Student { id: 0, name: "Ann", hours: hours.parse(correction), written_hours })
  draft = Paste { answers: "Name\tFree [9-11]\tFree [10-12]\nAnn\tMonday, Tuesday\tMonday" }
  for _ in 0..2 {
    cohort = draft.applied_to(cohort).cohort
    expect hours_of(cohort.students[0]) == correction
  }
}

test "a slot with “12am” is as doubtful in a heading, and still puts the next slot in doubt" {
  expect reading("Free [9am-12am]", "Mon") == ("unknown", 1)
  expect reading("Free [9am-12am],Free [8-10]", ",Mon") == ("unknown", 1)
  expect reading("Free [8pm-12am]", "Mon 8pm-midnight") == ("Mon 8 pm–midnight", 0)
}

test "a grid of evenings doesn't give a morning" {
  expect reading("Which evenings are you free? [8-10]", "Monday") == ("unknown", 1)
  expect reading("Which evenings are you free? [8-10pm]", "Monday") == ("Mon 8–10 pm", 0)
  expect reading("When are you free? [8-10]", "Monday") == ("Mon 8–10 am", 0)
}

// A grid's title, and the half of the day that it's about.
table Title  | text: Str                          | half: Str? {
  plain      | "When are you free?"               | none
  mornings   | "Free MORNINGS"                    | "am"
  afternoon  | "Free (afternoon)"                 | "pm"
  evenings   | "Which evenings are you free?"     | "pm"
  night      | "Free at night?"                   | "pm"
  weeknights | "Free on weeknights?"              | "pm"
  both_late  | "Free evenings/nights"             | "pm"
  two_halves | "Free mornings or evenings?"       | none
  two_parts  | "Free afternoons and evenings"     | none
  fortnight  | "Free this fortnight?"             | none
  midnight   | "Free mornings (from midnight on)" | "am"
}

test "no time is guessed to start in the other half of the day from its grid's title" {
  (label, cell) = each(
    ("_", "Monday"),
    ("Monday", "_"),
    ("Mon _", "Free"),
    ("Monday", "Mon _"),
    ("_", "Mon _"),
    ("Sunday", "1:10-1:20pm; Mon _"),
  )
  for title in Title.all {
    for slot in Slot.all {
      (from, to) = slot.meaning else continue
      heading = "{title.text} [{label.replace("_", slot.label)}]"
      answers = "Name\t{heading}\nAnn\t{cell.replace("_", slot.label)}\nBo\tNo"
      outcome = pasted(answers)
      is_in_doubt = slot.is_guess and title.half == if from < 12 { "pm" } else { "am" }
      meant = hours.span_text(Span { day: 0, from: from * 2, to: to * 2 })
      expect "{answers}: {hours_of(ann_in(outcome))}"
        == "{answers}: {if is_in_doubt { "unknown" } else { meant }}"
      expect outcome.notes.size == if is_in_doubt { 1 } else { 0 }
      expect outcome.notes.all(note => note.contains("am or pm") and note.contains(heading))
      expect outcome.cohort.students[1].hours == Week.empty()
    }
  }
}

test "a question that isn't a grid is read the same, whatever its heading says" {
  expect reading("Which evenings are you free?", "Mon 8-10") == ("Mon 8–10 am", 0)
}

test "pasting a grid of evenings again takes back the morning that an older page saved" {
  older = pasted("Name,Free\nAnn,Monday 8-10").cohort
  grid = each("[8-10]\nAnn,Monday", "[Monday]\nAnn,8-10")
  expect hours_of(ann_in(pasted("Name,Free evenings {grid}", into: older))) == "unknown"
}

test "times when it's impossible to meet aren't taken for free hours" {
  expect reading("Times when it is impossible to meet", "Mon 2-4") == ("unknown", 1)
}

test "a check mark in a grid gives the skill" {
  outcome = pasted("Name,Skills [Coding],Skills [Design]\nAnn,{each("✓", "✔")},")
  expect ann_in(outcome).skills == ["Coding"]
}

// Cells with the same sense are one answer.
table Rating | text: Str   | sense: Str | starts_ticked: Bool {
  blank      | ""          | ""         | false
  yes        | "Yes"       | "yes"      | true
  shouted    | "YES"       | "yes"      | true
  y          | "y"         | "y"        | true
  x          | "X"         | "x"        | true
  boolean    | "TRUE"      | "true"     | true
  check      | "✓"         | "check"    | true
  heavy      | "✔"         | "heavy"    | true
  emoji      | "✔\u{fe0f}" | "heavy"    | true
  no         | "No"        | "no"       | false
  digit      | "1"         | "1"        | false
  high       | "Élevé"     | "high"     | false
  small      | "élevé"     | "high"     | false
}

type Rated = List<(Rating, Rating)> where it.size <= 5

test "any grid lists its answers, and gives a skill for just those that are ticked" (
  rows: Rated,
  clicks: List<(Rating, Bool)>,
  starts_afresh: Bool,
) {
  lines = List.filled_by(rows.size, at => "\nS{at},{rows[at].0.text},{rows[at].1.text},Some")
  var draft = Paste { answers: "Name,Skills [Art],Skills [Law],Skills [Film]{lines.join("")}" }
  draft.choices.corrections["Skills [Film]"] = :ignored
  answers = rows.flat_map(row => [row.0, row.1]).filter(rating => rating != :blank)
  firsts =
    distinct(answers.filter_map(one => answers.first_where(other => other.sense == one.sense)))

  // Each paste goes into the class that the last one made, so a skill has to be taken back too.
  var cohort = Cohort(), is_ticked = Map.of(Rating.all, one => (Text(one.sense), one.starts_ticked))
  for (clicked, is_on) in clicks {
    outcome = draft.applied_to(cohort)
    cohort = outcome.cohort
    expect outcome.ratings == firsts.map(one => Text(one.text))
    for at, (art, law) in rows {
      has = [("Art", art), ("Law", law)].filter(
        ((_, one)) => one != :blank and is_ticked.get(one.sense) == true
      )
      expect cohort.students[at].skills == has.map(((skill, _)) => Text(skill))
    }

    // It makes no difference whether the earlier ticks are still in the paste, or only saved.
    if starts_afresh { draft.choices.ticks = Ticks() }
    draft.choices.ticks.set(clicked.text, is_on)
    is_ticked[clicked.sense] = is_on
  }
}

test "hours that an older page guessed at stay when they're pasted again, and she's told" {
  (written, saved) =
    each(("Weekdays 9-5; Fri 9-12", "Weekdays 9-5"), ("Mon 9am-12am", "Mon 9am-midnight"))
  var cohort = Cohort()
  cohort.enroll(Student { id: 0, name: "Ann", hours: hours.parse(saved), written_hours: written })
  outcome = pasted("Name,Free\nAnn,{written}", into: cohort)
  expect outcome.cohort == cohort
  expect outcome.notes is [note] and note.contains("kept as your corrections, for Ann")
}

test "times in one column don't take the days in another" {
  headings = "Free hours 1,Free hours 2"
  for cells in ["Mon 9-11,2-4", `"Mon, Wed",2-4`, "weekdays 9-5,Fri 9-12"] {
    expect (cells, reading(headings, cells)) == (cells, ("unknown", 1))
  }

  for cells in ["Mon 9-11; 2-4,", "Mon 9-11,Mon 2-4"] {
    expect (cells, reading(headings, cells)) == (cells, ("Mon 9–11 am; Mon 2–4 pm", 0))
  }
}

// An answer under its heading, and the hours that it gives by itself. The first ones have no label.
table Piece   | label: Str    | cell: Str       | gives: Str? {
  whole       | ""            | "Mon 9-11"      | "Mon 9-11"
  two_times   | ""            | "Tue 9-11; 2-4" | "Tue 9-11, 2-4"
  times_only  | ""            | "2-4"           | none
  part_only   | ""            | "evening"       | none
  days_only   | ""            | "Mon, Wed"      | none
  times_first | ""            | "5-6; Thu 1-2"  | none
  days_last   | ""            | "Thu 1-2, Fri"  | none
  under_day   | "[Sat]"       | "1-2"           | "Sat 1-2"
  under_time  | "[3-5pm]"     | "Sun"           | "Sun 3-5"
  under_both  | "[Fri 6-8pm]" | "Free"          | "Fri 6-8"
  lacks_time  | "[Wed]"       | "Free"          | none
  lacks_day   | "[1-3pm]"     | ";"             | none
  empty_label | "[]"          | "4-5"           | none
}

type Pieces = List<Piece> where 1 <= it.size <= 4

test "she has just the hours that her answers give by themselves, or is unknown if one gives none" (
  pieces: Pieces,
) {
  headings = List.filled_by(pieces.size, at => "Question {at}{pieces[at].label}")
  cells = pieces.map(piece => piece.cell)
  var draft = Paste { answers: "Name\t{headings.join("\t")}\nAnn\t{cells.join("\t")}" }
  for heading in headings { draft.choices.corrections[heading] = :hours }
  outcome = draft.applied_to(Cohort())

  offered = pieces.filter_map(piece => piece.gives)
  if offered.size == pieces.size {
    spans = offered.flat_map(answer => hours.parse(answer).spans())
    expect hours_of(ann_in(outcome)) == hours.week_text(Week.from_spans(spans))
    expect outcome.notes.is_empty()
  } else {
    expect hours_of(ann_in(outcome)) == "unknown"
    expect outcome.notes is [note] and note.starts_with("Ann is marked unknown.")
  }

  // What she wrote is saved too, and mustn't make those hours look like a correction.
  expect draft.applied_to(outcome.cohort) == outcome
}

test "pasting again takes back a day that an older page borrowed, but never a correction" {
  written_hours: Text = "Mon 9-11; 2-4"
  (saved, expected) = each((written_hours, "unknown"), (Text(correction), correction))
  var cohort = Cohort()
  cohort.enroll(Student { id: 0, name: "Ann", hours: hours.parse(saved), written_hours })
  draft = Paste { answers: "Name,Free 1,Free 2\nAnn,Mon 9-11,2-4" }
  for _ in 0..2 {
    cohort = draft.applied_to(cohort).cohort
    expect hours_of(cohort.students[0]) == expected
  }

  expect cohort.students[0].written_hours == "Mon 9-11 [Free 1]; 2-4 [Free 2]"
}

// What a grid of topics may have in a row's label or in a cell. A place has its number, and one
// that's among other words is only a place in a cell.
table Entry    | text: Str              | place: Int? | is_among_words: Bool {
  digit        | "2"                    | 2           | false
  ordinal      | "3rd"                  | 3           | false
  spelled      | "Fourth choice"        | 4           | false
  remarked     | "1st (favorite)"       | 1           | false
  led          | "(at worst) Choice #5" | 5           | false
  counted      | "Sixth (of 9 (or so))" | 6           | false
  enclosed     | "(7)"                  | 7           | false
  explained    | "8 - least preferred"  | 8           | true
  picked       | "My 10th pick"         | 10          | true
  topic        | "Bees"                 | none        | false
  top          | "Top choice"           | none        | false
  remark       | "Maps (old)"           | none        | false
  number_first | "3D printing"          | none        | false
  number_last  | "Web3"                 | none        | false
  hyphenated   | "COVID-19"             | none        | false
  like_ordinal | "4thought"             | none        | false
  accented     | "2ème étage"           | none        | false
}

type Ranking = List<(Entry, Entry?)> where 2 <= it.size <= 4

test "every answer in a grid of topics is ranked in its place, or means nothing, or is quoted" (
  grid: Ranking,
) {
  var ranked = List<(Int, Text)>(), unplaced = List<Text>()
  for (label, answer) in grid {
    cell = answer else continue
    is_label_place = label.place is not none and not label.is_among_words
    match (cell.place, label.place) {
      // Nothing says which of two places is a topic.
      (some(_), _) if is_label_place => return
      (some(place), _) => ranked.push((place, label.text))
      (none, some(place)) if is_label_place => ranked.push((place, cell.text))
      else => unplaced.push("“{cell.text}” under “Topics [{label.text}]”")
    }
  }

  nothing = each("", "None", "n/a")
  headings = grid.map(((label, _)) => "\tTopics [{label.text}]").join("")
  cells = grid.map(((_, answer)) => "\t{answer?.text else nothing}").join("")
  outcome = pasted("Name\tFree{headings}\nAnn\tMon 2-4{cells}")
  expect ann_in(outcome).topics == distinct(ranked.sorted().map(((_, topic)) => topic))
  told = outcome.notes.join(" ")
  expect unplaced.all(quote => told.contains(quote))
  expect told.split_text(" under ").list().size == unplaced.size + 1
}

test "semicolons between days add up under slots that overlap, and nowhere else are commas" {
  expect reading("Free [9-11am],Free [10am-12pm]", "Monday;Tuesday,Monday")
    == ("Mon 9 am–12 pm; Tue 9–11 am", 0)
  expect reading("Free [9-11am]", "Monday;maybe Tuesday") == ("unknown", 1)
  expect reading("Free hours", "Monday;Tuesday 9-11am") == ("unknown", 1)
  expect reading("Free [Monday]", "Monday;Tuesday 9-11am") == ("unknown", 1)
}

table Tick | text: Str {
  monday   | "Monday"
  tuesday  | "Tue"
  friday   | "Friday"
  weekdays | "Weekdays"
  range    | "Mon-Wed"
  hedged   | "maybe Thu"
  timed    | "Sat 8-10"
  blank    | ""
}

type Ticked = List<Tick> where it.size <= 3
type TickedGrid = List<(Slot, Ticked)> where 1 <= it.size <= 3

test "under any times, semicolons give just the hours and notes that commas do" (grid: TickedGrid) {
  headings = grid.map(((slot, _)) => "\tFree? [{slot.label}]").join("")
  (gap, ending) = (each("", " "), each("", "_"))
  cells = grid.map(((_, ticks)) => "\t{ticks.map(tick => tick.text).join("_{gap}")}{ending}")
  [semicolons, commas] = [";", ","].map(joint => {
    pasted("Name{headings}\nAnn{cells.join("").replace("_", joint)}")
  }) else panic("there are two joints")

  expect hours_of(ann_in(semicolons)) == hours_of(ann_in(commas))
  expect semicolons.notes == commas.notes
}

test "pasting again reads the semicolons that an older page didn't, but keeps a correction" {
  (saved, expected) = each(("", "Mon 9–11 am; Tue 9–11 am"), (correction, correction))
  var cohort = Cohort()
  written_hours: Text = "Monday;Tuesday 9-11am"
  cohort.enroll(Student { id: 0, name: "Ann", hours: hours.if_readable(saved), written_hours })
  draft = Paste { answers: "Name,Free [9-11am]\nAnn,Monday;Tuesday" }
  for _ in 0..2 {
    cohort = draft.applied_to(cohort).cohort
    expect hours_of(cohort.students[0]) == expected
  }
}

test "a CSV file is still split at its commas when its cells have more semicolons" {
  rows = List.filled_by(each(1, 2, 30), at => "\nS{at},Mon;Tue;Wed;Thu;Fri;")
  students = pasted("Name,Free [9-11am]{rows.join("")}").cohort.students
  expect students.map(one => one.hours) == rows.map(_ => some(hours.parse("Weekdays 9-11")))
}

test "the notes come in order, with the question about a namesake first and rankings last" {
  var cohort = pasted("Name\tEmail\tFree [6-8]\nAl\ta@x.edu\tMon\nBo\t\tMon").cohort
  cohort.revise(Student { ..cohort.students[1], hours: hours.parse("Sun 1-2") })
  rows = [
    "Name\tPreferred name\tFree [6-8]\tFree [8-10]\tTopics [Bees]\tTopics [Maps]",
    "Bo\tB\tMon\t\tTop choice\t2",
    "Cy\tC\tmaybe\t\t\t",
  ]
  outcome = pasted(rows.join("\n"), class_list: "Al b@x.edu c@x.edu", into: cohort)
  students = outcome.cohort.students
  expect students.map(one => "{one.name} {hours_of(one)}")
    == ["Al Mon 6–8 pm", "Bo Sun 1–2 pm", "Cy unknown", "Al unknown"]
  expect students[1].topics == ["Maps"]
  expect outcome.notes == [
    "This adds another Al, and Al (a@x.edu) already has hours. Check whose hours those are.",
    "“Preferred name” is left out, since it may not be the student's own name. If it is, set that column to Name.",
    "Add am or pm to the heading “Free [8-10]”. Until then, whoever ticked it is marked unknown.",
    "Line 1 of the class list has 2 emails, and only the first is read. Give each student a line.",
    "Cy is marked unknown. “maybe” isn't a day or a time.",
    "Hours that differ from the answer are kept as your corrections, for Bo. Check any that you didn't make.",
    "Bo's topics leave out what can't be ranked: “Top choice” under “Topics [Bees]”.",
  ]
}

test "she keeps her topics if none of her new answers can be placed" {
  earlier = pasted("Name,Free hours,Topics\nAnn,Mon 2-4,Cats")
  answers = "Name\tFree hours\tTopics [Bees]\tTopics [Maps]\nAnn\tTue 2-4\tTop choice\tNone"
  outcome = pasted(answers, into: earlier.cohort)
  expect hours_of(ann_in(outcome)) == "Tue 2–4 pm" and ann_in(outcome).topics == ["Cats"]
  expect outcome.notes is [note] and note.contains("“Top choice”")
}

test "a parenthesis that's never closed hides nothing, in a list or in a place" {
  rows = [
    "Name\tFree hours\tSkills\tTopics [1st (best]\tTopics [2nd (or (maybe) 3rd)]",
    "Ann\tMon 2-4\tArt (old, Law\tBees\tMaps",
  ]
  outcome = pasted(rows.join("\n"))
  expect ann_in(outcome).skills == ["Art (old", "Law"] and ann_in(outcome).topics == ["Maps"]
  expect outcome.notes is [note] and note.contains("“Bees”")
}
