import ../rules/helpers {
  Few, Link, Sketch, broken_with, cohort_of, paired, person, sketched, unknown,
}
import ../rules/locks
import ../rules/week { Span, Start }

fn mixed_class() -> Cohort {
  var cohort = cohort_of([
    [
      Student { ..person("Ann", 9, 12, topics: ["Bees"]), email: "ann@example.edu" },
      person("Bo", 10, 14),
    ],
    [],
    [person("Cy", 9, 12, topics: ["Maps"]), unknown("Di")],
    [person("Ed", 9, 10, topics: ["Owls"]), person("Flo", 10, 11)],
  ])

  cohort.enroll(unknown("=Gus"))
  cohort
}

test "the message has everyone, and times only where all can come" {
  expect message(mixed_class()).trim() == """
    Team 1: Bees
    Best times: Mon 10 am–12 pm
    - Ann <ann@example.edu>
    - Bo

    Team 3: Maps
    Best times: none until everyone's hours are known
    - Cy
    - Di (hours unknown)

    Team 4: Owls
    Best times: none that everyone shares
    - Ed
    - Flo

    Not on a team yet
    - =Gus (hours unknown)
    """
}

test "the spreadsheet has a row for each student, and no formulas" {
  rows = csv.rows(spreadsheet(mixed_class()), ',')
  expect rows.map(row => row[1]) == ["Student", "Ann", "Bo", "Cy", "Di", "Ed", "Flo", "'=Gus"]
  expect rows[1] == ["Team 1", "Ann", "ann@example.edu", "Bees", "Mon 10 am–12 pm", ""]
  expect rows[3][3..]
    == ["Maps", "none until everyone's hours are known", "Hours are unknown for Di."]
  expect rows[5][5] == "The schedules of Ed and Flo clash, so one of them has to move."
}

test "an email is exported just when it's an address" (text: Text) {
  var blank = cohort_of([[unknown("Ann")]])
  blank.enroll(unknown("Bo"))
  other = text.replace("@", "")
  for student in blank.students {
    var cohort = copy blank
    cohort.revise(Student { ..student, email: other })
    expect message(cohort) == message(blank) and spreadsheet(cohort) == spreadsheet(blank)
    cohort.revise(Student { ..student, email: "{other}@x.edu" })
    expect message(cohort).contains("@x.edu") and spreadsheet(cohort).contains("@x.edu")
  }
}

// A sketched student is free for one stretch on Monday, so a team shares one at most.
fn shared_stretch(members: [Student]) -> Span? {
  slots = List
    .filled_by(48, slot => Int(slot))
    .filter(slot => members.all(member => member.hours is some(week) and week.has(0, slot)))
  Span { day: 0, from: try slots.first(), to: (try slots.last()) + 1 }
}

test "both exports give each student their team, and just the time that all of it shares" (
  sketches: List<Sketch>,
  extra_length: Few,
) {
  var cohort = sketched(sketches, 2)
  cohort.needs.meeting_length = 2 + extra_length
  rows = csv.rows(spreadsheet(cohort), ',')
  text = message(cohort)
  expect rows.size == cohort.students.size + 1
  for student in cohort.students {
    [row] = rows.filter(cells => cells[1] == student.name) else panic("they need one row")
    [section] = text.split_text("\n\n").list().filter(part => part.words().list().has(student.name))
      else panic("they need one section")
    team = student.team else {
      expect row[0] == "No team" and row[4] == "" and section.starts_with("Not on a team yet\n-")
      continue
    }

    expect row[0] == "Team {team}"
    expect section.starts_with("Team {team}: {row[3]}\nBest times: {row[4]}\n")
    if shared_stretch(cohort.students.filter(other => other.team == team)) is some(span)
        and span.to - span.from >= 2 + extra_length {
      expect hours.parse(row[4]).spans() == [span]
    } else {
      expect row[4].starts_with("none ")
    }
  }
}

test "locks and pairs never change the message, and the spreadsheet names every broken pair" (
  sketches: List<Sketch>,
  links: List<Link>,
  locked: List<Few>,
) {
  plain = sketched(sketches, 2)
  var cohort = paired(plain, links)
  locks.lock(edit cohort, locked.map(team => Int(team)))
  expect message(cohort) == message(plain)

  rows = csv.rows(spreadsheet(cohort), ',')
  for student in cohort.students {
    row = rows.first_where(cells => cells[1] == student.name) else panic("they need a row")
    sentences = row[5].split('.').list().filter(sentence => sentence.contains("should be"))
    for other in broken_with(cohort, student.id) {
      expect sentences.any(sentence => {
        words = sentence.replace(",", "")
        [student.id, other].all(id => words.contains("S{id} "))
      })
    }
  }
}

test "both exports put a regular time first just when it's within what the team shares" (
  sketches: List<Sketch>,
  extra_length: Few,
  delays: [Few; 3],
) {
  var cohort = sketched(sketches, 2)
  length = 2 + extra_length
  cohort.needs.meeting_length = length
  plain = csv.rows(spreadsheet(cohort), ',')
  for at, delay in delays {
    cohort.set_regular_start(at + 1, Start { day: 0, slot: 21 + delay })
  }

  text = message(cohort)
  for at, row in csv.rows(spreadsheet(cohort), ',') {
    var expected = copy plain[at]
    team = row[0].strip_prefix("Team ")?.to_int() else {
      expect row == expected
      continue
    }

    regular = Span { day: 0, from: 21 + delays[team - 1], to: 21 + delays[team - 1] + length }
    if shared_stretch(cohort.members(team)) is some(span)
        and span.from <= regular.from
        and regular.to <= span.to {
      rest: Text = if span == regular { "" } else { "; {expected[4]}" }
      expected[4] = "{span_text(regular)} (regular){rest}"
    }

    expect row == expected and text.contains("Team {team}: {row[3]}\nBest times: {row[4]}\n")
  }
}
