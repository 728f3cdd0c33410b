import test_tabs { css, open_tab }
import ./helpers { open_sample }

with test_tabs

test "the export has the teams as they now are, and warns of what's unfinished" {
  tab = open_sample()
  tab.click(css("#team-2 .suggestion"))
  tab.click("Export")
  expect tab.texts(css("dialog .alert"))
    == ["Not ready yet: Team 4 and Team 5. 3 students have no team."]

  best = "Tue 9:30 am–12 pm; Thu 9:30 am–12 pm; Fri 10 am–12 pm"
  expect tab.has_text(css("pre"), best)
  tab.click("Copy text")
  expect (tab.copied() else "").contains(
    "Team 2: Food waste tracker\nBest times: {best}\n- Elena Petrova\n"
  )
  tab.click("Download CSV")
  [file] = tab.downloads() else panic("one file is downloaded")
  expect file.name == "teams.csv"
  expect file.body.contains(`"Team 2","Luis Ortega","","Food waste tracker",`)
}

test "there's nothing to export until someone is on a team" {
  expect open_tab("/").is_disabled("Export")
}

test "the dialog says that the CSV file is for her" {
  tab = open_sample()
  tab.click("Export")
  expect tab.texts(css("dialog .audience"))
    == ["This message is for the class. The CSV file is for you, since its Notes can name pairs."]
}
