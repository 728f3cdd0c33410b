import ../rules/cohort { Cohort }
import ../rules/week { Span }
import ./helpers { Slot, ann_in, hours_of, pasted, reading, responses_in }
import ./paste { Paste }
import ./rivals { Choices }

test "hours can be a grid, with either days or times for its rows" {
  both: List<questions.Question> = [questions.of("Free? [Monday]"), :days]
  var choices = Choices {}
  choices.picks[rivals.Rivals { kind: :hours, questions: both }] = both
  by_day = responses_in(
    [
      "Name,Free? [Monday],Tuesday,Free? [Friday]",
      `Ann,"9-10, 2-3",none,Morning`,
      "Bo,,,",
      "Cy,,n/a,",
    ],
    choices: choices,
  )
  expect by_day.map(row => row.hours?.written else "")
    == ["Monday 9-10, 2-3; Friday Morning", "", "none"]
  by_time = responses_in(["Name,Free? [9-10],Free? [2-3]", `Ann,"Monday, Friday",Tuesday`])
  expect by_time[0].hours?.written == "Monday, Friday 9-10; Tuesday 2-3"
}

test "the times in a heading aren't given to someone who didn't tick them" {
  expect reading("When are you free? [9am-9pm]", "Tue 1-2") == ("unknown", 1)
  expect reading("Free [Mon 9-10],Free [Tue 9-10]", "Free,/") == ("unknown", 1)
  expect reading("Monday,Tuesday", "Wed 2-4,") == ("unknown", 1)
}

test "a cell gives hours only if it completes its heading" {
  label = each("Tue", "2-4", "Evening", "Tue 2-4")
  cell = each("Tue", "Wed", "2-4", "Evening", "Tue 2-4", "Wed 1-2", "Tue morning", "Free", "/", "F")
  offered = match (label, cell) {
    ("Tue", "2-4" | "Tue 2-4") | ("2-4", "Tue" | "Tue 2-4") => "Tue 2–4 pm"
    ("Tue 2-4", "Free" | "Tue 2-4") => "Tue 2–4 pm"
    ("Tue", "Evening") | ("Evening", "Tue") => "Tue 5–9 pm"
    ("Tue", "Tue morning") => "Tue 9 am–12 pm"
    ("2-4", "Wed") => "Wed 2–4 pm"
    ("2-4", "F") => "Fri 2–4 pm"
    ("Evening", "Wed") => "Wed 5–9 pm"
    ("Evening", "F") => "Fri 5–9 pm"
    else => ""
  }

  // The columns on either side mustn't lend it a day or a time.
  expect reading("Free [Mon],Free [{label}],Free [Sun]", "1-2,{cell},1-2")
    == if offered == "" { ("unknown", 1) } else { ("Mon 1–2 pm; {offered}; Sun 1–2 pm", 0) }
}

test "slots that overlap add up, whichever days are ticked" {
  slots = [("9-11", 9, 11), ("10-12", 10, 12), ("All day", 9, 21)]
  ticks = slots.map(_ => Text(each("No", "Monday", "Tuesday", "Monday, Tuesday")))
  var spans = List<Span>()
  for at, (_, from, to) in slots {
    for day, name in ["Monday", "Tuesday"] {
      if ticks[at].contains(name) { spans.push(Span { day, from: from * 2, to: to * 2 }) }
    }
  }

  headings = slots.map(slot => "Free [{slot.0}]").join(",")
  expect reading(headings, ticks.map(days => "\"{days}\"").join(","))
    == (hours.week_text(Week.from_spans(spans)), 0)
}

test "hours that are typed into a grid may be an exception too" {
  expect reading("Free [Weekdays],Free [Friday]", "9-5,9-12") == ("unknown", 1)
  expect reading("Free [9-5],Free [9-12]", "Weekdays,Fri") == ("unknown", 1)
}

test "times in one column don't take the days in another" {
  headings = "Free hours 1,Free hours 2"
  for cells in ["Mon 9-11,2-4", `"Mon, Wed",2-4`, "weekdays 9-5,Fri 9-12"] {
    expect (cells, reading(headings, cells)) == (cells, ("unknown", 1))
  }

  for cells in ["Mon 9-11; 2-4,", "Mon 9-11,Mon 2-4"] {
    expect (cells, reading(headings, cells)) == (cells, ("Mon 9–11 am; Mon 2–4 pm", 0))
  }
}

// An answer under its heading, and the hours that it gives by itself. The first ones have no label.
table Piece   | label: Str    | cell: Str       | gives: Str? {
  whole       | ""            | "Mon 9-11"      | "Mon 9-11"
  two_times   | ""            | "Tue 9-11; 2-4" | "Tue 9-11, 2-4"
  times_only  | ""            | "2-4"           | none
  part_only   | ""            | "evening"       | none
  days_only   | ""            | "Mon, Wed"      | none
  times_first | ""            | "5-6; Thu 1-2"  | none
  days_last   | ""            | "Thu 1-2, Fri"  | none
  under_day   | "[Sat]"       | "1-2"           | "Sat 1-2"
  under_time  | "[3-5pm]"     | "Sun"           | "Sun 3-5"
  under_both  | "[Fri 6-8pm]" | "Free"          | "Fri 6-8"
  lacks_time  | "[Wed]"       | "Free"          | none
  lacks_day   | "[1-3pm]"     | ";"             | none
  empty_label | "[]"          | "4-5"           | none
}

type Pieces = List<Piece> where 1 <= it.size <= 4

test "she has just the hours that her answers give by themselves, or is unknown if one gives none" (
  pieces: Pieces,
) {
  headings = List.filled_by(pieces.size, at => "Question {at}{pieces[at].label}")
  cells = pieces.map(piece => piece.cell)
  var draft = Paste { answers: "Name\t{headings.join("\t")}\nAnn\t{cells.join("\t")}" }
  for heading in headings { draft.choices.corrections[heading] = :hours }
  outcome = draft.applied_to(Cohort())

  offered = pieces.filter_map(piece => piece.gives)
  if offered.size == pieces.size {
    spans = offered.flat_map(answer => hours.parse(answer).spans())
    expect hours_of(ann_in(outcome)) == hours.week_text(Week.from_spans(spans))
    expect outcome.notes.is_empty()
  } else {
    expect hours_of(ann_in(outcome)) == "unknown"
    expect outcome.notes is [note] and note.starts_with("Ann is marked unknown.")
  }

  // What she wrote is saved too, and mustn't make those hours look like a correction.
  expect draft.applied_to(outcome.cohort) == outcome
}

test "semicolons between days add up under slots that overlap, and nowhere else are commas" {
  expect reading("Free [9-11am],Free [10am-12pm]", "Monday;Tuesday,Monday")
    == ("Mon 9 am–12 pm; Tue 9–11 am", 0)
  expect reading("Free [9-11am]", "Monday;maybe Tuesday") == ("unknown", 1)
  expect reading("Free hours", "Monday;Tuesday 9-11am") == ("unknown", 1)
  expect reading("Free [Monday]", "Monday;Tuesday 9-11am") == ("unknown", 1)
}

table Tick | text: Str {
  monday   | "Monday"
  tuesday  | "Tue"
  friday   | "Friday"
  weekdays | "Weekdays"
  range    | "Mon-Wed"
  hedged   | "maybe Thu"
  timed    | "Sat 8-10"
  blank    | ""
}

type Ticked = List<Tick> where it.size <= 3
type TickedGrid = List<(Slot, Ticked)> where 1 <= it.size <= 3

test "under any times, semicolons give just the hours and notes that commas do" (grid: TickedGrid) {
  headings = grid.map(((slot, _)) => "\tFree? [{slot.label}]").join("")
  (gap, ending) = (each("", " "), each("", "_"))
  cells = grid.map(((_, ticks)) => "\t{ticks.map(tick => tick.text).join("_{gap}")}{ending}")
  [semicolons, commas] = [";", ","].map(joint => {
    pasted("Name{headings}\nAnn{cells.join("").replace("_", joint)}")
  }) else panic("there are two joints")

  expect hours_of(ann_in(semicolons)) == hours_of(ann_in(commas))
  expect semicolons.notes == commas.notes
}
