import test_tabs { BrowserTab, css, open_tab, role, wait }
import ./helpers { give_team, members, on_card, open_sample, paste_rows, times, unplaced }

with test_tabs

test "answers are previewed, and whoever is only on the class list is unknown" {
  tab = open_tab("/")
  paste_rows(tab, ["Name\tFree\tSkills\tTopics", "Ann\tMon 2-4\tArt\tBees, Maps", "Bo\tnot Mon"])
  tab.paste("Class list", "Ann\nBo\nCy")
  expect preview(tab) == ["Ann Mon 2–4 pm Art Bees > Maps", "Bo Unknown", "Cy Unknown"]
  expect tab.texts(css(".notes li")) == ["Bo is marked unknown. “not” isn't a day or a time."]
  expect tab.texts(css(".count")) == ["3 new, 0 updated. Hours unknown: 2."]
  tab.click("Add to class")
  expect unplaced(tab) == "Ann Bo Cy" and tab.count(css(".tray .unknown")) == 2
}

test "a late answer keeps the teams, and pasting it twice changes nothing" {
  tab = open_sample()
  paste_rows(tab, ["Name,Free", "Sam Whitfield,Wed 5-6"])
  expect tab.texts(css(".count")) == ["0 new, 1 updated. Hours unknown: 0."]
  tab.click("Add to class")
  expect members(tab, 5) == "Quinn Rina Sam Tomás" and times(tab, 5) == ["Wed 5–6 pm"]
  paste_rows(tab, ["Name,Free", "Sam Whitfield,Wed 5-6"])
  expect tab.is_disabled("Add to class")
}

test "columns that weren't recognized can be chosen by hand" {
  tab = open_tab("/")
  paste_rows(tab, ["Who,When", "Ann,Mon 2-4"])
  expect tab.has_text(role(:alert), "No column has names") and tab.is_disabled("Add to class")
  tab.type("Who", "Name")
  expect tab.texts(css(".notes li")) == ["No column is being read as free hours."]
  tab.type("When", "Free hours")
  expect tab.texts(css(".count")) == ["1 new, 0 updated. Hours unknown: 0."]
}

test "Escape adds nobody, and keeps what was pasted" {
  tab = open_tab("/")
  paste_rows(tab, [example])
  tab.press("escape")
  expect tab.is_visible("Try a sample class")
  tab.click("Paste answers")
  expect tab.has_text(css("dialog tbody"), "Mon 2–4 pm; Wed 2–4 pm; Fri 9 am–12 pm")
}

test "answers can come from a file" {
  tab = open_tab("/")
  tab.click("Paste answers")
  tab.add_file("survey.csv", "text/csv", "Name,Free\r\nAnn,Mon 2-4\r\n".bytes)
  tab.drop_files("Survey answers", ["survey.csv"])
  tab.click("Add to class")
  expect unplaced(tab) == "Ann"
}

fn preview(tab: BrowserTab) -> List<Text> { tab.texts(css("dialog tbody tr:has(td + td)")) }

fn add_as_one_team(tab: BrowserTab) {
  tab.click("Add to class")
  tab.type("Smallest team", "2")
  tab.click("Add a team")
  for name in tab.texts(css(".tray .member .name")) {
    tab.click(name)
    tab.type("Team", "Team 1")
    tab.click("Save")
  }
}

test "a form that collects no addresses still has a student for each row" {
  rows = [
    "Email\tName\tWhen are you free?",
    "anonymous\tAnn Lee\t",
    "anonymous\tBo Wu\tMon 2-4",
    "anonymous\tCy Roe\tFri 2-4",
  ]
  tab = open_tab("/")
  paste_rows(tab, rows)
  expect preview(tab) == ["Ann Lee Unknown", "Bo Wu Mon 2–4 pm", "Cy Roe Fri 2–4 pm"]
  expect tab.count(css(".notes li")) == 0
  add_as_one_team(tab)
  tab.click("Export")
  tab.click("Download CSV")
  for sent in [tab.texts(css("pre"))[0], tab.downloads()[0].body.utf8_lossy()] {
    expect sent.contains("Cy Roe") and not sent.contains("anonymous")
  }

  tab.click("Close")
  paste_rows(tab, rows)
  expect tab.texts(css(".count")) == ["0 new, 0 updated. Hours unknown: 0."]
}

test "a class that was saved with “anonymous” for an email opens, and treats it as blank" {
  tab = open_tab("/")
  tab.store(:local, "class", `{"students":[{"id":1,"name":"Ann Lee","email":"anonymous"}]}`)
  paste_rows(tab, ["Email,Name,Free", "ann@x.edu,Ann Lee,Mon 2-4"])
  expect tab.texts(css(".count")) == ["0 new, 1 updated. Hours unknown: 0."]
}

fn options(tab: BrowserTab) -> List<Text> { tab.texts(css(".rivals label")) }

fn tick(tab: BrowserTab, option: Str) { tab.click(role(:checkbox, option)) }

test "of two questions that look like free hours, only the one that she picks is read" {
  tab = open_tab("/")
  (free, busy) = ("When are you free?", "When do your other classes meet?")
  if each(true, false) {
    paste_rows(tab, [
      "Name\t{free}\t{busy}",
      "Ann Lee\tMon 2-4\tTue 9-12",
      "Bo Wu\tTue 9-12\tMon 2-4",
    ])
  } else {
    paste_rows(tab, [
      "Name\t{busy}\t{free}",
      "Ann Lee\tTue 9-12\tMon 2-4",
      "Bo Wu\tMon 2-4\tTue 9-12",
    ])
  }

  expect preview(tab) == ["Ann Lee Unknown", "Bo Wu Unknown"] and tab.is_disabled("Add to class")
  expect options(tab).sorted() == ["None of these", free, busy]
  tick(tab, free)
  expect preview(tab) == ["Ann Lee Mon 2–4 pm", "Bo Wu Tue 9 am–12 pm"]
  add_as_one_team(tab)
  expect on_card(tab, 1, ".verdict") == ["Can't meet"]
  tab.click("Export")
  expect tab.has_text(css("pre"), "Best times: none that everyone shares")
}

test "nobody can be added until she has answered about both skills and topics" {
  tab = open_tab("/")
  paste_rows(tab, [
    "Name\tFree hours\tSkills you have\tSkills you want to learn\tTopics you like\tTopics you want to avoid",
    "Ann Lee\tMon 2-4\tWriting\tCoding\tBees, Maps\tRent",
    "Bo Wu\tMon 2-4\tDesign\tCoding\tBees, Air\tRent",
  ])
  expect preview(tab)[0] == "Ann Lee Mon 2–4 pm" and tab.is_disabled("Add to class")
  tick(tab, "Skills you have")
  tab.press("enter")
  expect tab.is_disabled("Add to class")
  tick(tab, "Topics you like")
  expect preview(tab)[0] == "Ann Lee Mon 2–4 pm Writing Bees > Maps"
  add_as_one_team(tab)
  tab.type("Skills that every team needs", "Coding,")
  expect on_card(tab, 1, ".skills li") == ["No Coding"]
  expect on_card(tab, 1, ".topic strong") == ["Bees"] and times(tab, 1) == ["Mon 2–4 pm"]
}

test "one pick covers a whole grid, and she can pick several questions" {
  tab = open_tab("/")
  paste_rows(tab, [
    "Name\tFree? [Monday]\tFree? [Tuesday]\tWould you meet online?\tTechnical skills\tOther skills",
    "Ann Lee\t2-4\t9-11\tYes\tCoding\tWriting",
  ])
  expect options(tab) == [
    "Free? [Monday] … Free? [Tuesday] (2 columns)",
    "Would you meet online?",
    "None of these",
    "Technical skills",
    "Other skills",
    "None of these",
  ]
  for option in [options(tab)[0], "Technical skills", "Other skills"] { tick(tab, option) }
  expect preview(tab) == ["Ann Lee Mon 2–4 pm; Tue 9–11 am Coding, Writing"]
}

test "a survey with one question of each kind asks nothing" {
  tab = open_tab("/")
  paste_rows(tab, [
    "Name\tMonday\tTuesday\tSkill 1\tSkill 2\tFirst choice\tSecond choice",
    "Ann Lee\t2-4\t9-11\tCoding\tData\tBees\tMaps",
  ])
  expect options(tab).is_empty() and not tab.is_disabled("Add to class")
  expect preview(tab) == ["Ann Lee Mon 2–4 pm; Tue 9–11 am Coding, Data Bees > Maps"]
}

test "she can pick none, and is asked again if she takes back her answer" {
  tab = open_tab("/")
  paste_rows(tab, ["Name,Free,Skills,Skills to learn", "Ann,Mon 2-4,Art,Code"])
  tick(tab, "Skills")
  tick(tab, "None of these")
  expect preview(tab) == ["Ann Mon 2–4 pm"] and not tab.is_disabled("Add to class")
  expect not tab.is_checked(role(:checkbox, "Skills"))
  tick(tab, "None of these")
  expect tab.is_disabled("Add to class")
  for _ in 0..2 { tick(tab, "Skills") }
  expect tab.is_disabled("Add to class") and tab.has_text(css(".count"), "Choose which questions")
}

test "setting a column by hand never lets in a question that she didn't pick" {
  tab = open_tab("/")
  paste_rows(tab, ["Name,Monday,Tuesday,Classes meet", "Ann,2-4,9-11,Fri 1-3"])
  tab.type("Monday", "Skills")
  expect preview(tab) == ["Ann Unknown"] and tab.is_disabled("Add to class")
  tab.type("Monday", "Free hours")
  expect preview(tab) == ["Ann Mon 2–4 pm"] and not tab.is_disabled("Add to class")
  tick(tab, "Monday … Tuesday (1 of 2 columns)")
  expect preview(tab) == ["Ann Unknown"] and tab.value("Monday") == "ignored"
  tick(tab, "Monday … Tuesday (2 columns)")
  tab.type("Monday", "Leave out")
  expect preview(tab) == ["Ann Tue 9–11 am"]
}

test "a pick outlasts a change to the rows, but not to the questions" {
  tab = open_tab("/")
  paste_rows(tab, ["Name,Free [Mon],Classes meet", "Ann,2-4,Fri 1-3"])
  tick(tab, "Free [Mon]")
  tab.type("Survey answers", "Name,Free [Mon],Free [Tue],Classes meet\nBo,,9-11,Fri 1-3")
  expect preview(tab) == ["Bo Tue 9–11 am"]
  tab.type("Survey answers", "Name,Free [Mon],Free online\nBo,2-4,Fri 1-3")
  expect preview(tab) == ["Bo Unknown"] and tab.is_disabled("Add to class")
}

fn evening_grid(last_slot: Str) -> Text {
  [
    "Name\tFree? [9-11]\tFree? [6-8]\tFree? [{last_slot}]",
    "Ann Lee\tTuesday\t\tMonday",
    "Bo Wu\t\tFriday\tMonday",
    "Cy Roe\tTuesday\tFriday\t",
  ].join("\n")
}

test "whoever ticked a slot that's in doubt is unknown, until its heading has am or pm" {
  tab = open_tab("/")
  paste_rows(tab, [evening_grid("8-10")])
  expect preview(tab) == ["Ann Lee Unknown", "Bo Wu Unknown", "Cy Roe Tue 9–11 am; Fri 6–8 pm"]
  expect tab.texts(css(".notes li")) == [
    "Add am or pm to the heading “Free? [8-10]”. Until then, whoever ticked it is marked unknown.",
  ]
  tab.click("Add to class")
  paste_rows(tab, [evening_grid("8-10pm")])
  expect preview(tab) == ["Ann Lee Mon 8–10 pm; Tue 9–11 am", "Bo Wu Mon 8–10 pm; Fri 6–8 pm"]
  expect tab.count(css(".notes li")) == 0
  tab.click("Add to class")
  expect unplaced(tab) == "Ann Bo Cy"
}

test "a grid that begins with 8-10 isn't in doubt" {
  tab = open_tab("/")
  paste_rows(tab, [
    "Name\tFree? [8-10]\tFree? [10-12]\tFree? [2-4]",
    "Ann Lee\tMonday\tMonday\tTuesday",
  ])
  expect preview(tab) == ["Ann Lee Mon 8 am–12 pm; Tue 2–4 pm"] and tab.count(css(".notes li")) == 0
}

test "of two columns with one heading, she can leave out just the second" {
  tab = open_tab("/")
  paste_rows(tab, ["Name,Monday,Monday", "Ann,2-4,9-11"])
  tab.type(css(".choices label:last-child select"), "Leave out")
  expect preview(tab) == ["Ann Mon 2–4 pm"]
}

test "setting a column by hand changes that column alone, whatever the headings" {
  headings = each("Name,Name,Name", ",,Name", "Free,Free (2),Free")
  tab = open_tab("/")
  paste_rows(tab, [headings, "Ann,Bo,Cy"])
  fields = [1, 2, 3].map(place => css(".choices label:nth-of-type({place}) select"))
  var expected = fields.map(field => tab.value(field))
  for at, purpose in [Purpose.topics, :skills, :email] {
    tab.type(fields[at], purpose.label)
    expected[at] = purpose.name
    expect fields.map(field => tab.value(field)) == expected
  }
}

test "the keyboard can find out the whole of a heading that's cut short" {
  tab = open_tab("/")
  paste_rows(tab, ["Name,When are you free to meet? [Monday]", "Ann,2-4"])
  tab.press_in(css(".choices label:first-of-type select"), "tab")
  wait(1s)
  expect tab.texts(role(:tooltip)) == ["When are you free to meet? [Monday]"]
}

test "typed hours that could mean two things are unknown, each with its reason" {
  tab = open_tab("/")
  paste_rows(tab, [
    "Name\tFree hours",
    "Ann\tWeekdays 9-5; Fri 9-12",
    "Bo\tFri 3-6; Mon-Fri 9-5",
    "Cy\tMon 9am-12am",
    "Di\tMon, Fri 9-12; Fri 2-4",
    "Ed\tMon, Fri 9-12; Fri 9-5",
    "Fay\tMon 9-11; Mon 10-12",
    "Gus\tMon 8pm-12am",
    "Hal\tMon 9am-midnight",
  ])
  expect preview(tab) == [
    "Ann Unknown",
    "Bo Unknown",
    "Cy Unknown",
    "Di Mon 9 am–12 pm; Fri 9 am–12 pm; Fri 2–4 pm",
    "Ed Mon 9 am–12 pm; Fri 9 am–5 pm",
    "Fay Mon 9 am–12 pm",
    "Gus Mon 8 pm–midnight",
    "Hal Mon 9 am–midnight",
  ]
  reason = "Hours for fewer days may be an exception to the rest, so give each day its hours once."
  expect tab.texts(css(".notes li")) == [
    "Ann is marked unknown. {reason}",
    "Bo is marked unknown. {reason}",
    "Cy is marked unknown. Write “noon” or “midnight” in place of 12am.",
  ]
}

test "a grid of evenings asks for am or pm, in its heading or in a student's cell" {
  title = "Which evenings are you free?"
  tab = open_tab("/")
  paste_rows(tab, ["Name\t{title} [8-10]", "Ann\tMonday"])
  expect preview(tab) == ["Ann Unknown"]
  expect tab.has_text(css(".notes"), "Add am or pm to the heading “{title} [8-10]”.")
  tab.type(
    "Survey answers",
    "Name\t{title} [Monday]\t{title} [Tuesday]\nAnn\t8-10\t6-8\nBo\t6-8\t20:00-22:00",
  )
  expect preview(tab) == ["Ann Unknown", "Bo Mon 6–8 pm; Tue 8–10 pm"]
  expect tab.texts(css(".notes li"))
    == ["Ann is marked unknown. Add am or pm to “8-10” under “{title} [Monday]”."]
}

test "she's asked about a lone question that only speaks of meeting" {
  tab = open_tab("/")
  paste_rows(tab, ["Name\tWhen are you free to meet?", "Ann\tMon 2-4"])
  expect options(tab).is_empty() and preview(tab) == ["Ann Mon 2–4 pm"]

  tab.type("Survey answers", "Name\tWhen can you meet?\nAnn\tMon 2-4")
  expect preview(tab) == ["Ann Unknown"] and tab.is_disabled("Add to class")
  if each(true, false) {
    tick(tab, "When can you meet?")
  } else {
    tab.type(css(".choices label:last-child select"), "Free hours")
  }

  expect preview(tab) == ["Ann Mon 2–4 pm"] and not tab.is_disabled("Add to class")

  tab.type("Survey answers", "Name\tTimes when it is impossible to meet\nAnn\tMon 2-4")
  expect options(tab) == ["Times when it is impossible to meet", "Don't read it"]
  expect preview(tab) == ["Ann Unknown"] and tab.is_disabled("Add to class")
  tick(tab, "Don't read it")
  tab.click("Add to class")
  expect unplaced(tab) == "Ann" and tab.count(css(".tray .unknown")) == 1
}

test "a class list's repeated name is refused, and a later namesake is pointed out" {
  tab = open_tab("/")
  paste_rows(tab, ["Name\tFree hours", "Al\tMon 2-4", "Bo\tMon 2-4"])
  tab.type("Class list", "Al\nAl\nBo")
  expect tab.has_text(role(:alert), "has Al on more than one line")
    and tab.is_disabled("Add to class")
  tab.type("Class list", "Al a1@x.example\nBo")
  tab.click("Add to class")
  tab.click("Paste answers")
  tab.type("Class list", "Al a2@x.example")
  expect tab.has_text(css(".notes"), "Al (a1@x.example) already has hours. Check whose")
  tab.click("Add to class")
  expect unplaced(tab) == "Al Bo Al" and tab.count(css(".tray .unknown")) == 1
}

test "she ticks the answers that give a skill, and the preview and the class follow" {
  rows = [
    "Name\tFree hours\tSkills [Coding]\tSkills [Design]",
    "Ann\tMon 2-4\tExpert\tBeginner",
    "Bo\tMon 2-4\t✓\texpert",
    "Cy\tMon 2-4\t\tBeginner",
  ]
  tab = open_tab("/")
  paste_rows(tab, rows)
  answers = tab.texts(css(".ratings label"))
  expect answers == ["Expert", "Beginner", "✓"]
  expect answers.map(answer => tab.is_checked(role(:checkbox, answer))) == [false, false, true]
  expect preview(tab) == ["Ann Mon 2–4 pm", "Bo Mon 2–4 pm Coding", "Cy Mon 2–4 pm"]
  expect not tab.is_disabled("Add to class")

  tick(tab, "Expert")
  expected: List<Text> = ["Ann Mon 2–4 pm Coding", "Bo Mon 2–4 pm Coding, Design", "Cy Mon 2–4 pm"]
  expect preview(tab) == expected
  tab.click("Add to class")
  tab.click("Students")
  expect tab.texts(css("tbody tr:has(td + td)")) == expected

  paste_rows(tab, rows)
  tick(tab, "Expert")
  expect not tab.is_checked(role(:checkbox, "Expert"))
  expect preview(tab) == ["Ann Mon 2–4 pm", "Bo Mon 2–4 pm Coding"]
}

const rated: List<Str> = [
  "Name\tFree hours\tSkills [Coding]",
  "Ann\tMon 2-4\tExpert",
  "Bo\tMon 2-4\tBeginner",
]

test "her ticks are saved with the class, and a new class starts without them" {
  tab = open_tab("/")
  paste_rows(tab, rated)
  tick(tab, "Expert")
  tab.click("Add to class")
  tab.reload()
  paste_rows(tab, rated)
  expect tab.is_checked(role(:checkbox, "Expert")) and tab.is_disabled("Add to class")
  expect tab.texts(css(".count")) == ["0 new, 0 updated. Hours unknown: 0."]

  // Changing a tick and changing it back is no change, and isn't carried into the new class.
  for _ in 0..2 { tick(tab, "Expert") }
  expect tab.is_disabled("Add to class")
  tab.click("Cancel")
  expect tab.texts(css(".member small")) == ["Coding", ""]
  tab.click("New class")
  tab.click("Remove them")
  tab.click("Paste answers")
  expect not tab.is_checked(role(:checkbox, "Expert"))
}

test "a class that was saved earlier can save a tick that changes no student" {
  tab = open_tab("/")
  tab.store(:local, "class", `{"students":[{"id":1,"name":"Ann","skills":["Coding"]}]}`)
  rows: List<Str> = ["Name,Skills [Coding]", "Ann,Expert"]
  paste_rows(tab, rows)
  tick(tab, "Expert")
  expect tab.texts(css(".count")) == ["0 new, 0 updated. Hours unknown: 0."]
  tab.click("Add to class")
  paste_rows(tab, rows)
  expect tab.is_checked(role(:checkbox, "Expert"))
  tab.click("Cancel")
  tab.click("Undo")
  tab.click("Paste answers")
  expect not tab.is_checked(role(:checkbox, "Expert"))
}

test "a skill with a comma in its parentheses can be picked as one that teams need" {
  tab = open_tab("/")
  paste_rows(tab, ["Name\tSkills", "Ann\tCode (C, R), Art"])
  add_as_one_team(tab)
  tab.type("Skills that every team needs", "Cod")
  tab.click(role(:option, "Code (C, R)"))
  expect on_card(tab, 1, ".skills li") == ["Code (C, R)"]
}

fn notes(tab: BrowserTab) -> List<Text> { tab.texts(css(".notes li")) }

// The message for the class, with a space for each line break. This leaves the dialog open.
fn message(tab: BrowserTab) -> Text {
  tab.click("Export")
  tab.texts(css("pre"))[0]
}

test "a student who skipped the survey doesn't get the hours of someone who gave his email" {
  heading = each("Who would you like to work with? (email)", "Group member's email")
  (own, anonymous) = each(("", ""), ("\tEmail", "\tanonymous"))
  tab = open_tab("/")
  tab.click("Paste answers")
  tab.paste("Class list", "Ann ann@x.edu\nBo bo@x.edu\nCy cy@x.edu")
  if each(true, false) {
    tab.click("Add to class")
    tab.click("Paste answers")
  }

  tab.paste(
    "Survey answers",
    "Name\tFree hours\t{heading}{own}\nAnn\tMon 2-4\tbo@x.edu{anonymous}\nCy\tMon 2-4\t{anonymous}",
  )
  warned = notes(tab)
  tab.click("Add to class")
  tab.type("Smallest team", "2")
  for _ in 0..2 { tab.click("Add a team") }
  for (name, team) in [("Ann", 1), ("Bo", 2), ("Cy", 2)] { give_team(tab, name, "Team {team}") }
  expect times(tab, 1) == ["Mon 2–4 pm"] and times(tab, 2).is_empty()
  expect on_card(tab, 2, ".member:has(.unknown) .name") == ["Bo"] and unplaced(tab) == ""
  sent = message(tab)
  expect sent.contains("Mon 2–4 pm - Ann <ann@x.edu> Team 2")
  expect sent.contains("- Bo <bo@x.edu> (hours unknown)") and sent.contains("- Cy <cy@x.edu>")
  expect warned is [note] and note.starts_with("“{heading}” is left out")
}

test "an email that's left out is read once she sets it by hand, and the note goes" {
  heading = "Email that reaches you over the break"
  tab = open_tab("/")
  paste_rows(tab, ["Name\tFree hours\t{heading}", "Ann\tMon 2-4\tann@x.edu"])
  expect notes(tab) == [
    "“{heading}” is left out, since it may not be the student's own email. If it is, set that column to Email.",
  ]
  tab.type(heading, "Email")
  expect notes(tab).is_empty()
  tab.click("Add to class")
  tab.click("Ann")
  expect tab.value("Email") == "ann@x.edu"
}

test "hours from one question don't land on another's day" {
  (weekdays, saturday) = ("When are you free on weekdays?", "When are you free on Saturday?")
  rows = "Name\t{weekdays}\t{saturday}\nAnn\tMon 9-11\t_\nBo\tMon 2-4\t"
  tab = open_tab("/")
  paste_rows(tab, [rows.replace("_", "2-4")])
  for question in [weekdays, saturday] { tick(tab, question) }
  expect preview(tab) == ["Ann Unknown", "Bo Mon 2–4 pm"]
  expect notes(tab) == [
    "Ann is marked unknown. “2-4” under “{saturday}” can't be read by itself. Put a day before its times, as in “Mon 2-4”.",
  ]
  add_as_one_team(tab)
  expect times(tab, 1).is_empty()

  paste_rows(tab, [rows.replace("_", "Sat 2-4")])
  for question in [weekdays, saturday] { tick(tab, question) }
  expect preview(tab) == ["Ann Mon 9–11 am; Sat 2–4 pm"] and notes(tab).is_empty()
  tab.click("Add to class")
  expect on_card(tab, 1, ".verdict") == ["Can't meet"]
}

test "a private answer doesn't go out to the class as part of a name" {
  heading =
    each("Name anyone you'd rather be kept apart from", "Instructor name", "GitHub user name")
  tab = open_tab("/")
  paste_rows(tab, [
    "Name\tFree hours\t{heading}",
    "Ann Lee\tMon 2-4\tBo Chen",
    "Bo Chen\tMon 2-4\t",
  ])
  tab.paste("Class list", "Ann Lee\nBo Chen")
  expect preview(tab) == ["Ann Lee Mon 2–4 pm", "Bo Chen Mon 2–4 pm"]
  expect notes(tab) == [
    "“{heading}” is left out, since it may not be the student's own name. If it is, set that column to Name.",
  ]
  add_as_one_team(tab)
  expect message(tab) == "Team 1: No topic yet Best times: Mon 2–4 pm - Ann Lee - Bo Chen"
}

test "a grid of topics keeps everyone's first choice" {
  tab = open_tab("/")
  paste_rows(tab, [
    "Name\tFree hours\tTopics [1st (favorite)]\tTopics [2nd]\tTopics [3rd]",
    "Ann\tMon 2-4\tBees\tMaps\tCats",
    "Bo\tMon 2-4\tBees\tMaps\tCats",
  ])
  expect preview(tab) == ["Ann Mon 2–4 pm Bees > Maps > Cats", "Bo Mon 2–4 pm Bees > Maps > Cats"]
  expect notes(tab).is_empty()
  add_as_one_team(tab)
  expect on_card(tab, 1, ".topic strong") == ["Bees"]
}

test "the preview quotes each answer in a grid of topics that can't be placed" {
  tab = open_tab("/")
  paste_rows(tab, [
    "Name\tFree hours\tTopics [Bees]\tTopics [Maps]\tTopics [Cats]",
    "Ann\tMon 2-4\t2\t1 - most preferred\t",
    "Bo\tMon 2-4\tTop choice\tSecond choice\tNone",
  ])
  expect preview(tab) == ["Ann Mon 2–4 pm Maps > Bees", "Bo Mon 2–4 pm Maps"]
  expect notes(tab)
    == ["Bo's topics leave out what can't be ranked: “Top choice” under “Topics [Bees]”."]

  tab.type(
    "Survey answers",
    "Name\tFree hours\tTopics [Topic 1]\tTopics [Topic 2]\nCy\tMon 2-4\t3D printing\tMaps",
  )
  expect preview(tab) == ["Cy Mon 2–4 pm"]
  expect notes(tab) == [
    "Cy's topics leave out what can't be ranked: “3D printing” under “Topics [Topic 1]” and “Maps” under “Topics [Topic 2]”.",
  ]
}

test "days that are ticked under a time are read if semicolons separate them" {
  tab = open_tab("/")
  paste_rows(tab, [
    "Name,When are you free? [9-11am],When are you free? [2-4pm]",
    "Ann,Monday;Tuesday,Friday",
    `Bo,"Monday, Tuesday",Friday`,
    "Cy,Monday;Tuesday;,Friday",
  ])
  expect preview(tab)
    == ["Ann", "Bo", "Cy"].map(name => "{name} Mon 9–11 am; Tue 9–11 am; Fri 2–4 pm")
  expect notes(tab).is_empty()
}

// What a student's dialog says that they wrote about their hours.
fn written_by(tab: BrowserTab, name: Str) -> List<Text> {
  tab.click(name)
  written = tab.texts(css(".written"))
  tab.click("Cancel")
  written
}

test "a student's dialog shows their answers in a grid as they were put together" {
  tab = open_tab("/")
  paste_rows(tab, [
    "Name\tFree [9-11]\tFree [10-12]\tFree [6-8]\tFree [8-10]",
    "Ann\tMonday;Tuesday\tMonday\t\t",
    "Bo\tMonday;Tuesday\t\t\t",
    "Cy\t\t\tFri\tMon",
    "Di\tTue 1-2\t\t\t",
    "Ed\tNo\tNo\t\t",
  ])
  expected = [
    ("Ann", "Mon 9 am–12 pm; Tue 9–11 am", "Mon 9-11; Tue 9-11; Mon 10-12"),
    ("Bo", "Mon 9–11 am; Tue 9–11 am", "Monday,Tuesday 9-11"),
    ("Cy", "Unknown", "Fri 6-8; Mon 8-10 (a slot needs am or pm)"),
    ("Di", "Unknown", "Tue 1-2 [9-11]"),
    ("Ed", "none", "none"),
  ]
  expect preview(tab) == expected.map(((name, free, _)) => "{name} {free}")
  tab.click("Add to class")
  for (name, _, written) in expected { expect written_by(tab, name) == ["They wrote: “{written}”"] }
}

test "one note gives both reasons if a slot is in doubt and another answer has no day" {
  tab = open_tab("/")
  paste_rows(tab, ["Name\tFree evenings [Monday]\tOther free hours", "Ann\t8-10\t2-4"])
  for question in ["Free evenings [Monday]", "Other free hours"] { tick(tab, question) }
  expect preview(tab) == ["Ann Unknown"]
  expect notes(tab) == [
    "Ann is marked unknown. Add am or pm to “8-10” under “Free evenings [Monday]”. “2-4” under “Other free hours” can't be read by itself. Put a day before its times, as in “Mon 2-4”.",
  ]
  tab.click("Add to class")
  expect written_by(tab, "Ann") == [
    "They wrote: “8-10 [Free evenings [Monday]]; 2-4 [Other free hours] (a slot needs am or pm)”",
  ]
}
