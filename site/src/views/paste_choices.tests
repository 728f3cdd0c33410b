// Tests of the paste dialog's choices: how each column is read, and which questions are.
import test_tabs { BrowserTab, css, open_tab, role, wait }
import ../formats/columns { Purpose }
import ./helpers { add_as_one_team, notes, on_card, paste_rows, preview, tick, times, unplaced }

with test_tabs

fn options(tab: BrowserTab) -> List<Text> { tab.texts(css(".rivals label")) }

test "columns that weren't recognized can be chosen by hand" {
  tab = open_tab("/")
  paste_rows(tab, ["Who,When", "Ann,Mon 2-4"])
  expect tab.has_text(role(:alert), "No column has names") and tab.is_disabled("Add to class")
  tab.type("Who", "Name")
  expect notes(tab) == ["No column is being read as free hours."]
  tab.type("When", "Free hours")
  expect tab.texts(css(".count")) == ["1 new, 0 updated. Hours unknown: 0."]
}

test "of two columns with one heading, she can leave out just the second" {
  tab = open_tab("/")
  paste_rows(tab, ["Name,Monday,Monday", "Ann,2-4,9-11"])
  tab.type(css(".choices label:last-child select"), "Leave out")
  expect preview(tab) == ["Ann Mon 2–4 pm"]
}

test "setting a column by hand changes that column alone, whatever the headings" {
  headings = each("Name,Name,Name", ",,Name", "Free,Free (2),Free")
  tab = open_tab("/")
  paste_rows(tab, [headings, "Ann,Bo,Cy"])
  fields = [1, 2, 3].map(place => css(".choices label:nth-of-type({place}) select"))
  var expected = fields.map(field => tab.value(field))
  for at, purpose in [Purpose.topics, :skills, :email] {
    tab.type(fields[at], purpose.label)
    expected[at] = purpose.name
    expect fields.map(field => tab.value(field)) == expected
  }
}

test "the keyboard can find out the whole of a heading that's cut short" {
  tab = open_tab("/")
  paste_rows(tab, ["Name,When are you free to meet? [Monday]", "Ann,2-4"])
  tab.press_in(css(".choices label:first-of-type select"), "tab")
  wait(1s)
  expect tab.texts(role(:tooltip)) == ["When are you free to meet? [Monday]"]
}

test "a survey with one question of each kind asks nothing" {
  tab = open_tab("/")
  paste_rows(tab, [
    "Name\tMonday\tTuesday\tSkill 1\tSkill 2\tFirst choice\tSecond choice",
    "Ann Lee\t2-4\t9-11\tCoding\tData\tBees\tMaps",
  ])
  expect options(tab).is_empty() and not tab.is_disabled("Add to class")
  expect preview(tab) == ["Ann Lee Mon 2–4 pm; Tue 9–11 am Coding, Data Bees > Maps"]
}

test "of two questions that look like free hours, only the one that she picks is read" {
  tab = open_tab("/")
  (free, busy) = ("When are you free?", "When do your other classes meet?")
  if each(true, false) {
    paste_rows(tab, [
      "Name\t{free}\t{busy}",
      "Ann Lee\tMon 2-4\tTue 9-12",
      "Bo Wu\tTue 9-12\tMon 2-4",
    ])
  } else {
    paste_rows(tab, [
      "Name\t{busy}\t{free}",
      "Ann Lee\tTue 9-12\tMon 2-4",
      "Bo Wu\tMon 2-4\tTue 9-12",
    ])
  }

  expect preview(tab) == ["Ann Lee Unknown", "Bo Wu Unknown"] and tab.is_disabled("Add to class")
  expect options(tab).sorted() == ["None of these", free, busy]
  tick(tab, free)
  expect preview(tab) == ["Ann Lee Mon 2–4 pm", "Bo Wu Tue 9 am–12 pm"]
  add_as_one_team(tab)
  expect on_card(tab, 1, ".verdict") == ["Can't meet"]
  tab.click("Export")
  expect tab.has_text(css("pre"), "Best times: none that everyone shares")
}

test "nobody can be added until she has answered about both skills and topics" {
  tab = open_tab("/")
  paste_rows(tab, [
    "Name\tFree hours\tSkills you have\tSkills you want to learn\tTopics you like\tTopics you want to avoid",
    "Ann Lee\tMon 2-4\tWriting\tCoding\tBees, Maps\tRent",
    "Bo Wu\tMon 2-4\tDesign\tCoding\tBees, Air\tRent",
  ])
  expect preview(tab)[0] == "Ann Lee Mon 2–4 pm" and tab.is_disabled("Add to class")
  tick(tab, "Skills you have")
  tab.press("enter")
  expect tab.is_disabled("Add to class")
  tick(tab, "Topics you like")
  expect preview(tab)[0] == "Ann Lee Mon 2–4 pm Writing Bees > Maps"
  add_as_one_team(tab)
  tab.type("Skills that every team needs", "Coding,")
  expect on_card(tab, 1, ".skills li") == ["No Coding"]
  expect on_card(tab, 1, ".topic strong") == ["Bees"] and times(tab, 1) == ["Mon 2–4 pm"]
}

test "one pick covers a whole grid, and she can pick several questions" {
  tab = open_tab("/")
  paste_rows(tab, [
    "Name\tFree? [Monday]\tFree? [Tuesday]\tWould you meet online?\tTechnical skills\tOther skills",
    "Ann Lee\t2-4\t9-11\tYes\tCoding\tWriting",
  ])
  expect options(tab) == [
    "Free? [Monday] … Free? [Tuesday] (2 columns)",
    "Would you meet online?",
    "None of these",
    "Technical skills",
    "Other skills",
    "None of these",
  ]
  for option in [options(tab)[0], "Technical skills", "Other skills"] { tick(tab, option) }
  expect preview(tab) == ["Ann Lee Mon 2–4 pm; Tue 9–11 am Coding, Writing"]
}

test "she can pick none, and is asked again if she takes back her answer" {
  tab = open_tab("/")
  paste_rows(tab, ["Name,Free,Skills,Skills to learn", "Ann,Mon 2-4,Art,Code"])
  tick(tab, "Skills")
  tick(tab, "None of these")
  expect preview(tab) == ["Ann Mon 2–4 pm"] and not tab.is_disabled("Add to class")
  expect not tab.is_checked(role(:checkbox, "Skills"))
  tick(tab, "None of these")
  expect tab.is_disabled("Add to class")
  for _ in 0..2 { tick(tab, "Skills") }
  expect tab.is_disabled("Add to class") and tab.has_text(css(".count"), "Choose which questions")
}

test "setting a column by hand never lets in a question that she didn't pick" {
  tab = open_tab("/")
  paste_rows(tab, ["Name,Monday,Tuesday,Classes meet", "Ann,2-4,9-11,Fri 1-3"])
  tab.type("Monday", "Skills")
  expect preview(tab) == ["Ann Unknown"] and tab.is_disabled("Add to class")
  tab.type("Monday", "Free hours")
  expect preview(tab) == ["Ann Mon 2–4 pm"] and not tab.is_disabled("Add to class")
  tick(tab, "Monday … Tuesday (1 of 2 columns)")
  expect preview(tab) == ["Ann Unknown"] and tab.value("Monday") == "ignored"
  tick(tab, "Monday … Tuesday (2 columns)")
  tab.type("Monday", "Leave out")
  expect preview(tab) == ["Ann Tue 9–11 am"]
}

test "a pick outlasts a change to the rows, but not to the questions" {
  tab = open_tab("/")
  paste_rows(tab, ["Name,Free [Mon],Classes meet", "Ann,2-4,Fri 1-3"])
  tick(tab, "Free [Mon]")
  tab.type("Survey answers", "Name,Free [Mon],Free [Tue],Classes meet\nBo,,9-11,Fri 1-3")
  expect preview(tab) == ["Bo Tue 9–11 am"]
  tab.type("Survey answers", "Name,Free [Mon],Free online\nBo,2-4,Fri 1-3")
  expect preview(tab) == ["Bo Unknown"] and tab.is_disabled("Add to class")
}

test "she's asked about a lone question that only speaks of meeting" {
  tab = open_tab("/")
  paste_rows(tab, ["Name\tWhen are you free to meet?", "Ann\tMon 2-4"])
  expect options(tab).is_empty() and preview(tab) == ["Ann Mon 2–4 pm"]

  tab.type("Survey answers", "Name\tWhen can you meet?\nAnn\tMon 2-4")
  expect preview(tab) == ["Ann Unknown"] and tab.is_disabled("Add to class")
  if each(true, false) {
    tick(tab, "When can you meet?")
  } else {
    tab.type(css(".choices label:last-child select"), "Free hours")
  }

  expect preview(tab) == ["Ann Mon 2–4 pm"] and not tab.is_disabled("Add to class")

  tab.type("Survey answers", "Name\tTimes when it is impossible to meet\nAnn\tMon 2-4")
  expect options(tab) == ["Times when it is impossible to meet", "Don't read it"]
  expect preview(tab) == ["Ann Unknown"] and tab.is_disabled("Add to class")
  tick(tab, "Don't read it")
  tab.click("Add to class")
  expect unplaced(tab) == "Ann" and tab.count(css(".tray .unknown")) == 1
}
