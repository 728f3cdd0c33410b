// Tests of who the paste dialog takes each row to be from.
import test_tabs { BrowserTab, css, open_tab, role }
import ./helpers {
  add_as_one_team, give_team, notes, on_card, paste_rows, preview, times, unplaced,
}

with test_tabs

// The message for the class, with a space for each line break. This leaves the dialog open.
fn message(tab: BrowserTab) -> Text {
  tab.click("Export")
  tab.texts(css("pre"))[0]
}

test "a form that collects no addresses still has a student for each row" {
  rows = [
    "Email\tName\tWhen are you free?",
    "anonymous\tAnn Lee\t",
    "anonymous\tBo Wu\tMon 2-4",
    "anonymous\tCy Roe\tFri 2-4",
  ]
  tab = open_tab("/")
  paste_rows(tab, rows)
  expect preview(tab) == ["Ann Lee Unknown", "Bo Wu Mon 2–4 pm", "Cy Roe Fri 2–4 pm"]
  expect notes(tab).is_empty()
  add_as_one_team(tab)
  tab.click("Export")
  tab.click("Download CSV")
  for sent in [tab.texts(css("pre"))[0], tab.downloads()[0].body.utf8_lossy()] {
    expect sent.contains("Cy Roe") and not sent.contains("anonymous")
  }

  tab.click("Close")
  paste_rows(tab, rows)
  expect tab.texts(css(".count")) == ["0 new, 0 updated. Hours unknown: 0."]
}

test "a class that was saved with “anonymous” for an email opens, and treats it as blank" {
  tab = open_tab("/")
  tab.store(:local, "class", `{"students":[{"id":1,"name":"Ann Lee","email":"anonymous"}]}`)
  paste_rows(tab, ["Email,Name,Free", "ann@x.edu,Ann Lee,Mon 2-4"])
  expect tab.texts(css(".count")) == ["0 new, 1 updated. Hours unknown: 0."]
}

test "a student who skipped the survey doesn't get the hours of someone who gave his email" {
  heading = each("Who would you like to work with? (email)", "Group member's email")
  (own, anonymous) = each(("", ""), ("\tEmail", "\tanonymous"))
  tab = open_tab("/")
  tab.click("Paste answers")
  tab.paste("Class list", "Ann ann@x.edu\nBo bo@x.edu\nCy cy@x.edu")
  if each(true, false) {
    tab.click("Add to class")
    tab.click("Paste answers")
  }

  tab.paste(
    "Survey answers",
    "Name\tFree hours\t{heading}{own}\nAnn\tMon 2-4\tbo@x.edu{anonymous}\nCy\tMon 2-4\t{anonymous}",
  )
  warned = notes(tab)
  tab.click("Add to class")
  tab.type("Smallest team", "2")
  for _ in 0..2 { tab.click("Add a team") }
  for (name, team) in [("Ann", 1), ("Bo", 2), ("Cy", 2)] { give_team(tab, name, "Team {team}") }
  expect times(tab, 1) == ["Mon 2–4 pm"] and times(tab, 2).is_empty()
  expect on_card(tab, 2, ".member:has(.unknown) .name") == ["Bo"] and unplaced(tab) == ""
  sent = message(tab)
  expect sent.contains("Mon 2–4 pm - Ann <ann@x.edu> Team 2")
  expect sent.contains("- Bo <bo@x.edu> (hours unknown)") and sent.contains("- Cy <cy@x.edu>")
  expect warned is [note] and note.starts_with("“{heading}” is left out")
}

test "an email that's left out is read once she sets it by hand, and the note goes" {
  heading = "Email that reaches you over the break"
  tab = open_tab("/")
  paste_rows(tab, ["Name\tFree hours\t{heading}", "Ann\tMon 2-4\tann@x.edu"])
  expect notes(tab) == [
    "“{heading}” is left out, since it may not be the student's own email. If it is, set that column to Email.",
  ]
  tab.type(heading, "Email")
  expect notes(tab).is_empty()
  tab.click("Add to class")
  tab.click("Ann")
  expect tab.value("Email") == "ann@x.edu"
}

test "a private answer doesn't go out to the class as part of a name" {
  heading =
    each("Name anyone you'd rather be kept apart from", "Instructor name", "GitHub user name")
  tab = open_tab("/")
  paste_rows(tab, [
    "Name\tFree hours\t{heading}",
    "Ann Lee\tMon 2-4\tBo Chen",
    "Bo Chen\tMon 2-4\t",
  ])
  tab.paste("Class list", "Ann Lee\nBo Chen")
  expect preview(tab) == ["Ann Lee Mon 2–4 pm", "Bo Chen Mon 2–4 pm"]
  expect notes(tab) == [
    "“{heading}” is left out, since it may not be the student's own name. If it is, set that column to Name.",
  ]
  add_as_one_team(tab)
  expect message(tab) == "Team 1: No topic yet Best times: Mon 2–4 pm - Ann Lee - Bo Chen"
}

test "a class list's repeated name is refused, and a later namesake is pointed out" {
  tab = open_tab("/")
  paste_rows(tab, ["Name\tFree hours", "Al\tMon 2-4", "Bo\tMon 2-4"])
  tab.type("Class list", "Al\nAl\nBo")
  expect tab.has_text(role(:alert), "has Al on more than one line")
    and tab.is_disabled("Add to class")
  tab.type("Class list", "Al a1@x.example\nBo")
  tab.click("Add to class")
  tab.click("Paste answers")
  tab.type("Class list", "Al a2@x.example")
  expect tab.has_text(css(".notes"), "Al (a1@x.example) already has hours. Check whose")
  tab.click("Add to class")
  expect unplaced(tab) == "Al Bo Al" and tab.count(css(".tray .unknown")) == 1
}
