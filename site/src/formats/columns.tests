// Tests of headings that may ask for busy hours, and then of the slots that are in doubt.
import ../rules/cohort { Cohort }
import ../rules/week { Span, Week }
import ./helpers { Slot, ann_in, hours_of, pasted, reading, responses_in }
import ./paste { Paste }
import ./survey { Response }

test "a column of busy hours isn't taken for free ones" {
  heading = each(
    "Unavailable",
    "Unable to meet",
    "When are you NOT free?",
    "When can't you meet?",
    "Busy [Monday]",
  )
  expect responses_in(["Name,{heading}", "Ann,Mon 2-4"]) == [Response { name: "Ann" }]
}

test "a heading that says “not” is left out, however it's punctuated" {
  word = each("*not* ", "NOT ", "(not) ", "_not_ ", "not-", "not\u{a0}", "non-", "un-")
  expect responses_in(["Name,Times {word}{each("free", "available")}", "Ann,Mon 2-4"])
    == [Response { name: "Ann" }]
}

test "a “not” in a heading counts, even if it's stressed" {
  expect reading("When can you *not* meet?", "Tue 1-2") == ("unknown", 1)
}

type Grid = List<(Slot, Bool)> where 1 <= it.size <= 6

test "in any grid, she has the slots that she ticked, or is unknown if one is in doubt" (
  grid: Grid,
) {
  headings = grid.map(((slot, _)) => "\tFree? [{slot.label}]").join("")
  cells = grid.map(((_, is_ticked)) => if is_ticked { "\tMonday" } else { "\tNo" }).join("")
  outcome = pasted("Name{headings}\nAnn{cells}")

  var spans = List<Span>(), is_known = true, latest = 0
  for (slot, is_ticked) in grid {
    (from, to) = slot.meaning else {
      if is_ticked { is_known = false }
      continue
    }

    if slot.is_guess and from < latest {
      expect outcome.notes.any(note => note.contains("“Free? [{slot.label}]”"))
      if is_ticked { is_known = false }
    }

    if is_ticked { spans.push(Span { day: 0, from: from * 2, to: to * 2 }) }
    latest = max(latest, from)
  }

  expect ann_in(outcome).hours == if is_known { some(Week.from_spans(spans)) } else { none }
}

test "a slot is only compared with those of its own grid and day" {
  expect reading("Free in week 1 [6-8],Free in week 2 [8-10]", ",Mon") == ("Mon 8–10 am", 0)
  expect reading("Free [8-10],Busy [6-8],Busy [8-10]", "Mon,,Tue") == ("Mon 8–10 am", 0)
  expect reading("Free [Mon 6-8],Free [Tue 8-10]", "Busy,Free") == ("Tue 8–10 am", 0)
  expect reading("Free [Mon 6-8],Free [Mon 8-10]", "Busy,Free") == ("unknown", 1)
}

test "leaving out the slot before one settles nothing, but one that's left out isn't read" {
  (heading, expected) = each(("Free [6-8]", "unknown"), ("Free [8-10]", "Fri 6–8 pm"))
  var draft = Paste { answers: "Name,Free [6-8],Free [8-10]\nAnn,Fri,Mon" }
  draft.choices.corrections[heading] = :ignored
  expect hours_of(ann_in(draft.applied_to(Cohort()))) == expected
}

test "a slot with “12am” is as doubtful in a heading, and still puts the next slot in doubt" {
  expect reading("Free [9am-12am]", "Mon") == ("unknown", 1)
  expect reading("Free [9am-12am],Free [8-10]", ",Mon") == ("unknown", 1)
  expect reading("Free [8pm-12am]", "Mon 8pm-midnight") == ("Mon 8 pm–midnight", 0)
}

test "a grid of evenings doesn't give a morning" {
  expect reading("Which evenings are you free? [8-10]", "Monday") == ("unknown", 1)
  expect reading("Which evenings are you free? [8-10pm]", "Monday") == ("Mon 8–10 pm", 0)
  expect reading("When are you free? [8-10]", "Monday") == ("Mon 8–10 am", 0)
}

// A grid's title, and the half of the day that it's about.
table Title  | text: Str                          | half: Str? {
  plain      | "When are you free?"               | none
  mornings   | "Free MORNINGS"                    | "am"
  afternoon  | "Free (afternoon)"                 | "pm"
  evenings   | "Which evenings are you free?"     | "pm"
  night      | "Free at night?"                   | "pm"
  weeknights | "Free on weeknights?"              | "pm"
  both_late  | "Free evenings/nights"             | "pm"
  two_halves | "Free mornings or evenings?"       | none
  two_parts  | "Free afternoons and evenings"     | none
  fortnight  | "Free this fortnight?"             | none
  midnight   | "Free mornings (from midnight on)" | "am"
}

test "no time is guessed to start in the other half of the day from its grid's title" {
  (label, cell) = each(
    ("_", "Monday"),
    ("Monday", "_"),
    ("Mon _", "Free"),
    ("Monday", "Mon _"),
    ("_", "Mon _"),
    ("Sunday", "1:10-1:20pm; Mon _"),
  )
  for title in Title.all {
    for slot in Slot.all {
      (from, to) = slot.meaning else continue
      heading = "{title.text} [{label.replace("_", slot.label)}]"
      answers = "Name\t{heading}\nAnn\t{cell.replace("_", slot.label)}\nBo\tNo"
      outcome = pasted(answers)
      is_in_doubt = slot.is_guess and title.half == if from < 12 { "pm" } else { "am" }
      meant = hours.span_text(Span { day: 0, from: from * 2, to: to * 2 })
      expect "{answers}: {hours_of(ann_in(outcome))}"
        == "{answers}: {if is_in_doubt { "unknown" } else { meant }}"
      expect outcome.notes.size == if is_in_doubt { 1 } else { 0 }
      expect outcome.notes.all(note => note.contains("am or pm") and note.contains(heading))
      expect outcome.cohort.students[1].hours == Week.empty()
    }
  }
}

test "a question that isn't a grid is read the same, whatever its heading says" {
  expect reading("Which evenings are you free?", "Mon 8-10") == ("Mon 8–10 am", 0)
}
