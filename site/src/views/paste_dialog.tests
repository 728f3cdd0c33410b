import test_tabs { css, open_tab }
import ./helpers { members, notes, open_sample, paste_rows, preview, times, unplaced }

with test_tabs

test "answers are previewed, and whoever is only on the class list is unknown" {
  tab = open_tab("/")
  paste_rows(tab, ["Name\tFree\tSkills\tTopics", "Ann\tMon 2-4\tArt\tBees, Maps", "Bo\tnot Mon"])
  tab.paste("Class list", "Ann\nBo\nCy")
  expect preview(tab) == ["Ann Mon 2–4 pm Art Bees > Maps", "Bo Unknown", "Cy Unknown"]
  expect notes(tab) == ["Bo is marked unknown. “not” isn't a day or a time."]
  expect tab.texts(css(".count")) == ["3 new, 0 updated. Hours unknown: 2."]
  tab.click("Add to class")
  expect unplaced(tab) == "Ann Bo Cy" and tab.count(css(".tray .unknown")) == 2
}

test "a late answer keeps the teams, and pasting it twice changes nothing" {
  tab = open_sample()
  paste_rows(tab, ["Name,Free", "Sam Whitfield,Wed 5-6"])
  expect tab.texts(css(".count")) == ["0 new, 1 updated. Hours unknown: 0."]
  tab.click("Add to class")
  expect members(tab, 5) == "Quinn Rina Sam Tomás" and times(tab, 5) == ["Wed 5–6 pm"]
  paste_rows(tab, ["Name,Free", "Sam Whitfield,Wed 5-6"])
  expect tab.is_disabled("Add to class")
}

test "Escape adds nobody, and keeps what was pasted" {
  tab = open_tab("/")
  paste_rows(tab, [example])
  tab.press("escape")
  expect tab.is_visible("Try a sample class")
  tab.click("Paste answers")
  expect tab.has_text(css("dialog tbody"), "Mon 2–4 pm; Wed 2–4 pm; Fri 9 am–12 pm")
}

test "answers can come from a file" {
  tab = open_tab("/")
  tab.click("Paste answers")
  tab.add_file("survey.csv", "text/csv", "Name,Free\r\nAnn,Mon 2-4\r\n".bytes)
  tab.drop_files("Survey answers", ["survey.csv"])
  tab.click("Add to class")
  expect unplaced(tab) == "Ann"
}
