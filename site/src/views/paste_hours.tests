// Tests of the hours that the paste dialog shows, and its notes on them.
import test_tabs { BrowserTab, css, open_tab }
import ./helpers { add_as_one_team, notes, on_card, paste_rows, preview, tick, times, unplaced }

with test_tabs

// What a student's dialog says that they wrote about their hours.
fn written_by(tab: BrowserTab, name: Str) -> List<Text> {
  tab.click(name)
  written = tab.texts(css(".written"))
  tab.click("Cancel")
  written
}

fn evening_grid(last_slot: Str) -> Text {
  [
    "Name\tFree? [9-11]\tFree? [6-8]\tFree? [{last_slot}]",
    "Ann Lee\tTuesday\t\tMonday",
    "Bo Wu\t\tFriday\tMonday",
    "Cy Roe\tTuesday\tFriday\t",
  ].join("\n")
}

test "typed hours that could mean two things are unknown, each with its reason" {
  tab = open_tab("/")
  paste_rows(tab, [
    "Name\tFree hours",
    "Ann\tWeekdays 9-5; Fri 9-12",
    "Bo\tFri 3-6; Mon-Fri 9-5",
    "Cy\tMon 9am-12am",
    "Di\tMon, Fri 9-12; Fri 2-4",
    "Ed\tMon, Fri 9-12; Fri 9-5",
    "Fay\tMon 9-11; Mon 10-12",
    "Gus\tMon 8pm-12am",
    "Hal\tMon 9am-midnight",
  ])
  expect preview(tab) == [
    "Ann Unknown",
    "Bo Unknown",
    "Cy Unknown",
    "Di Mon 9 am–12 pm; Fri 9 am–12 pm; Fri 2–4 pm",
    "Ed Mon 9 am–12 pm; Fri 9 am–5 pm",
    "Fay Mon 9 am–12 pm",
    "Gus Mon 8 pm–midnight",
    "Hal Mon 9 am–midnight",
  ]
  reason = "Hours for fewer days may be an exception to the rest, so give each day its hours once."
  expect notes(tab) == [
    "Ann is marked unknown. {reason}",
    "Bo is marked unknown. {reason}",
    "Cy is marked unknown. Write “noon” or “midnight” in place of 12am.",
  ]
}

test "days that are ticked under a time are read if semicolons separate them" {
  tab = open_tab("/")
  paste_rows(tab, [
    "Name,When are you free? [9-11am],When are you free? [2-4pm]",
    "Ann,Monday;Tuesday,Friday",
    `Bo,"Monday, Tuesday",Friday`,
    "Cy,Monday;Tuesday;,Friday",
  ])
  expect preview(tab)
    == ["Ann", "Bo", "Cy"].map(name => "{name} Mon 9–11 am; Tue 9–11 am; Fri 2–4 pm")
  expect notes(tab).is_empty()
}

test "a student's dialog shows their answers in a grid as they were put together" {
  tab = open_tab("/")
  paste_rows(tab, [
    "Name\tFree [9-11]\tFree [10-12]\tFree [6-8]\tFree [8-10]",
    "Ann\tMonday;Tuesday\tMonday\t\t",
    "Bo\tMonday;Tuesday\t\t\t",
    "Cy\t\t\tFri\tMon",
    "Di\tTue 1-2\t\t\t",
    "Ed\tNo\tNo\t\t",
  ])
  expected = [
    ("Ann", "Mon 9 am–12 pm; Tue 9–11 am", "Mon 9-11; Tue 9-11; Mon 10-12"),
    ("Bo", "Mon 9–11 am; Tue 9–11 am", "Monday,Tuesday 9-11"),
    ("Cy", "Unknown", "Fri 6-8; Mon 8-10 (a slot needs am or pm)"),
    ("Di", "Unknown", "Tue 1-2 [9-11]"),
    ("Ed", "none", "none"),
  ]
  expect preview(tab) == expected.map(((name, free, _)) => "{name} {free}")
  tab.click("Add to class")
  for (name, _, written) in expected { expect written_by(tab, name) == ["They wrote: “{written}”"] }
}

test "whoever ticked a slot that's in doubt is unknown, until its heading has am or pm" {
  tab = open_tab("/")
  paste_rows(tab, [evening_grid("8-10")])
  expect preview(tab) == ["Ann Lee Unknown", "Bo Wu Unknown", "Cy Roe Tue 9–11 am; Fri 6–8 pm"]
  expect notes(tab) == [
    "Add am or pm to the heading “Free? [8-10]”. Until then, whoever ticked it is marked unknown.",
  ]
  tab.click("Add to class")
  paste_rows(tab, [evening_grid("8-10pm")])
  expect preview(tab) == ["Ann Lee Mon 8–10 pm; Tue 9–11 am", "Bo Wu Mon 8–10 pm; Fri 6–8 pm"]
  expect notes(tab).is_empty()
  tab.click("Add to class")
  expect unplaced(tab) == "Ann Bo Cy"
}

test "a grid that begins with 8-10 isn't in doubt" {
  tab = open_tab("/")
  paste_rows(tab, [
    "Name\tFree? [8-10]\tFree? [10-12]\tFree? [2-4]",
    "Ann Lee\tMonday\tMonday\tTuesday",
  ])
  expect preview(tab) == ["Ann Lee Mon 8 am–12 pm; Tue 2–4 pm"] and notes(tab).is_empty()
}

test "a grid of evenings asks for am or pm, in its heading or in a student's cell" {
  title = "Which evenings are you free?"
  tab = open_tab("/")
  paste_rows(tab, ["Name\t{title} [8-10]", "Ann\tMonday"])
  expect preview(tab) == ["Ann Unknown"]
  expect tab.has_text(css(".notes"), "Add am or pm to the heading “{title} [8-10]”.")
  tab.type(
    "Survey answers",
    "Name\t{title} [Monday]\t{title} [Tuesday]\nAnn\t8-10\t6-8\nBo\t6-8\t20:00-22:00",
  )
  expect preview(tab) == ["Ann Unknown", "Bo Mon 6–8 pm; Tue 8–10 pm"]
  expect notes(tab) == ["Ann is marked unknown. Add am or pm to “8-10” under “{title} [Monday]”."]
}

test "hours from one question don't land on another's day" {
  (weekdays, saturday) = ("When are you free on weekdays?", "When are you free on Saturday?")
  rows = "Name\t{weekdays}\t{saturday}\nAnn\tMon 9-11\t_\nBo\tMon 2-4\t"
  tab = open_tab("/")
  paste_rows(tab, [rows.replace("_", "2-4")])
  for question in [weekdays, saturday] { tick(tab, question) }
  expect preview(tab) == ["Ann Unknown", "Bo Mon 2–4 pm"]
  expect notes(tab) == [
    "Ann is marked unknown. “2-4” under “{saturday}” can't be read by itself. Put a day before its times, as in “Mon 2-4”.",
  ]
  add_as_one_team(tab)
  expect times(tab, 1).is_empty()

  paste_rows(tab, [rows.replace("_", "Sat 2-4")])
  for question in [weekdays, saturday] { tick(tab, question) }
  expect preview(tab) == ["Ann Mon 9–11 am; Sat 2–4 pm"] and notes(tab).is_empty()
  tab.click("Add to class")
  expect on_card(tab, 1, ".verdict") == ["Can't meet"]
}

test "one note gives both reasons if a slot is in doubt and another answer has no day" {
  tab = open_tab("/")
  paste_rows(tab, ["Name\tFree evenings [Monday]\tOther free hours", "Ann\t8-10\t2-4"])
  for question in ["Free evenings [Monday]", "Other free hours"] { tick(tab, question) }
  expect preview(tab) == ["Ann Unknown"]
  expect notes(tab) == [
    "Ann is marked unknown. Add am or pm to “8-10” under “Free evenings [Monday]”. “2-4” under “Other free hours” can't be read by itself. Put a day before its times, as in “Mon 2-4”.",
  ]
  tab.click("Add to class")
  expect written_by(tab, "Ann") == [
    "They wrote: “8-10 [Free evenings [Monday]]; 2-4 [Other free hours] (a slot needs am or pm)”",
  ]
}
