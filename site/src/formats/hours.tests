fn read_back(answer: Str) -> Text {
  week_text(parse(answer)) catch problem { problem.reason }
}

test "days can be listed, or given as a range" {
  expect read_back("Mon, Wed 2-4") == "Mon 2–4 pm; Wed 2–4 pm"
  expect read_back("TTh 10-11\nFridays: 1-2.") == "Tue 10–11 am; Thu 10–11 am; Fri 1–2 pm"
  expect read_back("sat to mon mornings") == "Mon 9 am–12 pm; Sat 9 am–12 pm; Sun 9 am–12 pm"
  expect read_back("Thurs - 9-10 and 3-4; ") == "Thu 9–10 am; Thu 3–4 pm"
  expect parse("weekdays all day") == parse("M-F 9am-9pm")
  expect parse("weekend afternoons, evenings") == parse("Sat/Sun noon-9")
}

test "times are read as a timetable's would be" {
  expect read_back("Mon 9-5") == "Mon 9 am–5 pm"
  expect read_back("Mon 6-8") == "Mon 6–8 pm"
  expect read_back("Mon 12-1") == "Mon 12–1 pm"
  expect read_back("Mon 11–1 p.m.") == "Mon 11 am–1 pm"
  expect read_back("Mon 9-11pm") == "Mon 9–11 pm"
  expect read_back("Mon 9-22") == "Mon 9 am–10 pm"
  expect read_back("Mon 07:00-9.30") == "Mon 7–9:30 am"
  expect read_back("Mon 10pm-1am") == "Mon 10 pm–midnight"
  expect read_back("Mon 00:00-12:30") == "Mon midnight–12:30 pm"
  expect read_back("Mon 12am-12:30") == "Mon 12 am–12:30 am"
  expect read_back("Mon 22:00-12:30") == "Mon 10 pm–midnight"
}

test "odd minutes are rounded inward" {
  expect read_back("Mon 9:10-11:50") == "Mon 9:30–11:30 am"
  expect read_back("Mon 9:10-9:50") == "none"
}

test "an answer with any doubt in it isn't read at all" {
  expect read_back("weekdays 9-5 except Tue 2-4") == "“except” isn't a day or a time."
  expect read_back("Mon 7-9") == "Say whether 7 is am or pm."
  expect read_back("Mon 4pm-2pm") == "A time ends before it starts."
  answer = each(
    "",
    "Mon",
    "2-4",
    "Mon 2",
    "Mon 2-4, Fri",
    "Mon; Tue 2-4",
    "Mon 2-4?",
    "Mon until 4",
    "Mon 2-4-6",
    "busy Mon 2-4",
    "Mon 9-25",
    "Mon 1.5-3",
    "Mon evening 8-10",
    "Mon 13pm-14pm",
    "Mon 1-99999999999999999999",
    "月曜 2-4",
  )
  expect parse(answer) fails Unreadable { .. }
}

test "morning or evening isn't guessed where the answer hints at the other" {
  expect read_back("Mon 2-4, 8-10") == "Say whether 8 is am or pm."
  expect read_back(each("Mon 9-12am", "Mon 9-12:30am")) == "Say whether 9 is am or pm."
  expect read_back("Mon 6-2") == "A time ends before it starts."
}

test "any week reads back as it was written" (spans: List<Span>) {
  week = Week.from_spans(spans)
  expect parse(week_text(week)) == week
}

test "any text is either read or explained" (text: Text) {
  expect not read_back(text).is_empty() and not read_back("Mon 1{text}").is_empty()
}

expect length_text(2) == "1 hour" and length_text(5) == "2.5 hours"

test "a word that isn't understood spoils an answer, wherever it stands" {
  answer = each("Mon, Wed 9 - 11:30 am and 2-4; Fri afternoon", "sat to mon 14:00-17:00", "none")
  stranger = each("except", "not", "maybe", "?", "(odd)", "außer")
  words = answer.words().list()
  expect if_readable(answer) is not none
  for at in 0..=words.size {
    expect if_readable("{words[..at].join(" ")} {stranger} {words[at..].join(" ")}") is none
  }
}

type Minute = Int where 0 <= it <= midnight

fn clock_text(time: Minute) -> Text { "{(time / 60).zero_pad(2)}:{(time % 60).zero_pad(2)}" }

test "a half hour is free just when all of it was offered" (one: Minute, other: Minute) {
  (from, to) = (min(one, other), max(one, other))
  if from == to { return }
  week = parse("Tue {clock_text(from)}-{clock_text(to)}")
  for slot in 0..slots_in_day {
    expect week.has(1, slot) == (from <= slot * 30 and slot * 30 + 30 <= to)
  }
}

test "a leading zero doesn't make a start the morning when its end has pm" {
  expect read_back("Mon 01:00-03:00 PM") == "Mon 1–3 pm"
  expect read_back("Mon 09:00-05:00 PM") == "Mon 9 am–5 pm"
  expect read_back("Mon 00:00-5pm") == "Mon midnight–5 pm"
  expect read_back("Mon 08:00-midnight") == "Mon 8 am–midnight"
}

test "every stretch on a 12-hour clock is read as it was meant, however it's padded" {
  (width, minutes) = (each(1, 2), each("", ":00"))
  for from in 1..23 {
    for to in from + 1..=23 {
      (start, end) = ((from + 11) % 12 + 1, (to + 11) % 12 + 1)
      ending = "{end.zero_pad(width)}{minutes} {if to < 12 { "AM" } else { "PM" }}"
      meant = Week.from_spans([Span { day: 0, from: from * 2, to: to * 2 }])
      for half in [if from < 12 { " AM" } else { " PM" }, ""] {
        // A start only needs its own am or pm if it's more than 12 hours before the end.
        if half == "" and to - from > 12 { continue }
        answer = "Mon {start.zero_pad(width)}{minutes}{half}-{ending}"
        expect (answer, read_back(answer)) == (answer, week_text(meant))
      }
    }
  }
}

test "a day doesn't get hours that the wording or the punctuation keeps from it" {
  answer = each(
    "Mon until evening",
    "Mon: , Tue: 2-4",
    "Mon: - Tue: 2-4",
    "Mon -, Wed 2-4",
    "Mon 9-11, 2-4 on Tue and Thu, Fri all day",
  )
  expect parse(answer) fails Unreadable { .. }
}

// Ways to write about one day, D, and the hours that the writer offers on it.
table Phrase  | wording: Str       | offered: (Int, Int)? | is_plain: Bool {
  bare        | "D 2-4"            | (14, 16)             | true
  colon       | "D: 3-5pm"         | (15, 17)             | true
  dash        | "D - evening"      | (17, 21)             | true
  colon_dash  | "D:- 4-6"          | (16, 18)             | true
  full_stops  | "D. 1 p.m. - 2."   | (13, 14)             | true
  words       | "on D from 1 to 3" | (13, 15)             | true
  until       | "D until evening"  | (9, 17)              | false
  till        | "D till afternoon" | (9, 12)              | false
  blank       | "D:"               | none                 | false
  struck      | "D -"              | none                 | false
  both        | "D: -"             | none                 | false
  times_first | "5-6pm on D"       | (17, 18)             | false
  part_first  | "evenings D"       | (17, 21)             | false
}

test "an answer of any three phrases gives just what they offer, or is unknown if one is odd" {
  joint = each(", ", "; ", "\n", " / ", " and ")
  for first in Phrase.all {
    for second in Phrase.all {
      for third in Phrase.all {
        phrases: List<(Day, Phrase)> = [(0, first), (2, second), (4, third)]
        answer = phrases.map(((day, one)) => one.wording.replace("D", day_names[day])).join(joint)
        offered = phrases.filter_map(((day, one)) => {
          one.offered.map(((from, to)) => Span { day, from: from * 2, to: to * 2 })
        })

        if if_readable(answer) is none and not phrases.all(((_, one)) => one.is_plain) { continue }
        expect "{answer}: {read_back(answer)}" == "{answer}: {week_text(Week.from_spans(offered))}"
      }
    }
  }
}

test "a wide word that the student narrows doesn't count in full" {
  answer = each("Sat any time morning", "Mon-Thu every day 2-4", "Weekends Sat 10-12")
  expect parse(answer) fails Unreadable { .. }
}

fn is_within(one: Week, other: Week) -> Bool { one != other and one.overlap(other) == one }

test "two terms add up, unless one lies within the other and so might narrow it" {
  (frame, terms) = each(
    (
      "_ 2-4",
      ["Mon", "Sat", "MWF", "Mon-Thu", "Fri-Sat", "M-F", "weekdays", "weekends", "daily"][..],
    ),
    ("Mon _", ["morning", "afternoon", "evening", "any time", "all day"][..]),
  )
  for one in terms {
    for other in terms {
      (first, second) = (parse(frame.replace("_", one)), parse(frame.replace("_", other)))
      both = if_readable(frame.replace("_", "{one} {other}")).map(week_text)
      if is_within(first, second) or is_within(second, first) {
        expect both is none
      } else {
        expect both == week_text(Week.from_spans(first.spans() + second.spans()))
      }
    }
  }
}

test "a day's own hours aren't added to those that they may be an exception to" {
  expect parse(each("Weekdays 9-5; Fri 9-12", "Fri 3-6; Mon-Fri 9-5")) fails Unreadable { .. }
}

table Days | wording: Str   | initials: Str {
  monday   | "Mon"          | "M"
  friday   | "Fri"          | "F"
  ends     | "Mon, Fri"     | "MF"
  late     | "Thu-Sat"      | "RFS"
  repeated | "MWF, Mon-Wed" | "MTWF"
  weekdays | "Weekdays"     | "MTWRF"
}

// The picture has a character for each hour from 9 am to 6 pm.
table Hours | wording: Str  | picture: Str {
  early     | "9-11"        | "##......."
  morning   | "morning"     | "###......"
  midday    | "12-2"        | "...##...."
  late      | "3-6"         | "......###"
  whole     | "9-5"         | "########."
  joined    | "9-12, 12-5"  | "########."
  gapped    | "9-12 or 2-5" | "###..###."
}

type Answer = List<(Days, Hours)> where 1 <= it.size <= 4

test "any parts add up, unless one with fewer days has some of another's hours but not all" (
  parts: Answer,
) {
  var spans = List<Span>(), is_known = true
  for (days, times) in parts {
    for day, initial in "MTWRFS".bytes {
      if not days.initials.has(initial) { continue }
      for at, mark in times.picture.bytes {
        if mark == '#' { spans.push(Span { day, from: 18 + at * 2, to: 20 + at * 2 }) }
      }

      for (more_days, wide) in parts {
        if more_days.initials.size <= days.initials.size { continue }
        marks = List.filled_by(9, at => (wide.picture[at] == '#', times.picture[at] == '#'))
        if more_days.initials.has(initial)
            and marks.has((true, true))
            and marks.has((true, false)) {
          is_known = false
        }
      }
    }
  }

  answer = parts.map(((days, times)) => "{days.wording} {times.wording}").join(each("; ", ", "))
  expect (answer, if_readable(answer).map(week_text))
    == (answer, if is_known { some(week_text(Week.from_spans(spans))) } else { none })
}

test "“9am-12am” isn't taken to run to midnight" {
  expect parse("Mon 9am-12am") fails Unreadable { .. }
}

test "a stretch to or from midnight is read, unless it has “12am” and is over twelve hours" {
  (edge, is_plain) = each(("12am", false), ("12:00 A.M.", false), ("Midnight", true))
  expect (if_readable("Mon {edge}-midnight") is not none) == is_plain
  expect (if_readable("Mon midnight-{edge}") is not none) == is_plain
  for time in 1..slots_in_day {
    for other in ["{dial(time)} {half_of_day(time)}", clock_text(time * 30)] {
      // These aren't in 24-hour form, and have rules of their own.
      if "10:00" <= other <= "12:30" and not other.has('m') { continue }
      for (from, to, wording) in [(0, time, "{edge}-{other}"), (time, 48, "{other}-{edge}")] {
        meant = Week.from_spans([Span { day: 0, from, to }])
        expect (wording, if_readable("Mon {wording}"))
          == (wording, if is_plain or to - from <= 24 { some(meant) } else { none })
      }
    }
  }
}

test "every span reads back as it was written, so that a student's dialog can save it" {
  for from in 0..slots_in_day {
    for to in from + 1..=slots_in_day {
      week = Week.from_spans([Span { day: 0, from, to }])
      expect parse(week_text(week)) == week
    }
  }
}

test "a start says which half of the day it's in" {
  expect [0, 1, 23, 24, 29, 47].map(slot => start_text(Start { day: 6, slot }))
    == ["Sun 12 am", "Sun 12:30 am", "Sun 11:30 am", "Sun 12 pm", "Sun 2:30 pm", "Sun 11:30 pm"]
}
