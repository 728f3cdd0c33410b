import test_tabs { css, wait }
import ./helpers { open_sample }

with test_tabs

test "the tally follows the teams" {
  tab = open_sample()
  expect tab.texts(css(".tally li"))
    == ["3 of 6 teams ready", "24 of 27 students placed", "2 unknown"]
  tab.click(css("#team-2 .suggestion"))
  expect tab.texts(css(".tally li"))[0] == "4 of 6 teams ready"
}

test "the table gives each student's answers, and can find those who are unknown" {
  tab = open_sample()
  tab.click("Students")
  expect tab.texts(css("tbody tr", showing: "Amara")) == [
    "Amara Okafor 1 Mon 1–6 pm; Tue 10 am–1 pm; Wed 1–6 pm; Fri 9 am–3 pm Coding, Data Bike share map > Air quality alerts > Library seat finder",
  ]
  tab.type(css("input[type=search]"), "unknown")
  wait(1s)
  expect tab.texts(css("tbody button")) == ["Sam Whitfield", "Zoe Andersen"]
}
