import test_tabs { BrowserTab, css, open_tab, role }
import ./helpers { members, open_sample, paste_rows, times, unplaced }

with test_tabs

test "answers are previewed, and whoever is only on the class list is unknown" {
  tab = open_tab("/")
  paste_rows(tab, ["Name\tFree\tSkills\tTopics", "Ann\tMon 2-4\tArt\tBees, Maps", "Bo\tnot Mon"])
  tab.paste("Class list", "Ann\nBo\nCy")
  expect preview(tab) == ["Ann Mon 2–4 pm Art Bees > Maps", "Bo Unknown", "Cy Unknown"]
  expect tab.texts(css(".notes li")) == ["Bo is marked unknown. “not” isn't a day or a time."]
  expect tab.texts(css(".count")) == ["3 new, 0 updated. Hours unknown: 2."]
  tab.click("Add to class")
  expect unplaced(tab) == "Ann Bo Cy" and tab.count(css(".tray .unknown")) == 2
}

test "a late answer keeps the teams, and pasting it twice changes nothing" {
  tab = open_sample()
  paste_rows(tab, ["Name,Free", "Sam Whitfield,Wed 5-6"])
  expect tab.texts(css(".count")) == ["0 new, 1 updated. Hours unknown: 0."]
  tab.click("Add to class")
  expect members(tab, 5) == "Quinn Rina Sam Tomás" and times(tab, 5) == ["Wed 5–6 pm"]
  paste_rows(tab, ["Name,Free", "Sam Whitfield,Wed 5-6"])
  expect tab.is_disabled("Add to class")
}

test "columns that weren't recognized can be chosen by hand" {
  tab = open_tab("/")
  paste_rows(tab, ["Who,When", "Ann,Mon 2-4"])
  expect tab.has_text(role(:alert), "No column has names") and tab.is_disabled("Add to class")
  tab.type("Who", "Name")
  expect tab.texts(css(".notes li")) == ["No column is being read as free hours."]
  tab.type("When", "Free hours")
  expect tab.texts(css(".count")) == ["1 new, 0 updated. Hours unknown: 0."]
}

test "Escape adds nobody, and keeps what was pasted" {
  tab = open_tab("/")
  paste_rows(tab, [example])
  tab.press("escape")
  expect tab.is_visible("Try a sample class")
  tab.click("Paste answers")
  expect tab.has_text(css("dialog tbody"), "Mon 2–4 pm; Wed 2–4 pm; Fri 9 am–12 pm")
}

test "answers can come from a file" {
  tab = open_tab("/")
  tab.click("Paste answers")
  tab.add_file("survey.csv", "text/csv", "Name,Free\r\nAnn,Mon 2-4\r\n".bytes)
  tab.drop_files("Survey answers", ["survey.csv"])
  tab.click("Add to class")
  expect unplaced(tab) == "Ann"
}

fn preview(tab: BrowserTab) -> List<Text> { tab.texts(css("dialog tbody tr:has(td + td)")) }

fn add_as_one_team(tab: BrowserTab) {
  tab.click("Add to class")
  tab.type("Smallest team", "2")
  tab.click("Add a team")
  for name in tab.texts(css(".tray .member .name")) {
    tab.click(name)
    tab.type("Team", "Team 1")
    tab.click("Save")
  }
}

test "a form that collects no addresses still has a student for each row" {
  rows = [
    "Email\tName\tWhen are you free?",
    "anonymous\tAnn Lee\t",
    "anonymous\tBo Wu\tMon 2-4",
    "anonymous\tCy Roe\tFri 2-4",
  ]
  tab = open_tab("/")
  paste_rows(tab, rows)
  expect preview(tab) == ["Ann Lee Unknown", "Bo Wu Mon 2–4 pm", "Cy Roe Fri 2–4 pm"]
  expect tab.count(css(".notes li")) == 0
  add_as_one_team(tab)
  tab.click("Export")
  tab.click("Download CSV")
  for sent in [tab.texts(css("pre"))[0], tab.downloads()[0].body.utf8_lossy()] {
    expect sent.contains("Cy Roe") and not sent.contains("anonymous")
  }

  tab.click("Close")
  paste_rows(tab, rows)
  expect tab.texts(css(".count")) == ["0 new, 0 updated. Hours unknown: 0."]
}

test "a class that was saved with “anonymous” for an email opens, and treats it as blank" {
  tab = open_tab("/")
  tab.store(:local, "class", `{"students":[{"id":1,"name":"Ann Lee","email":"anonymous"}]}`)
  paste_rows(tab, ["Email,Name,Free", "ann@x.edu,Ann Lee,Mon 2-4"])
  expect tab.texts(css(".count")) == ["0 new, 1 updated. Hours unknown: 0."]
}
