import test_tabs { css }
import ./helpers { on_card, open_sample, times }

with test_tabs

test "a longer meeting drops the times that are too short for it" {
  tab = open_sample()
  tab.type("Meeting length", "3 hours")
  expect times(tab, 3) == ["Tue 5–8 pm", "Thu 5–8 pm"]
  expect tab.attribute(css("#team-3 .block.brief"), "data-tip") == "Sat 12–2 pm"
}

test "no swap is suggested between teams that would still be the wrong size" {
  tab = open_sample()
  expect on_card(tab, 2, ".suggestion").size == 1
  tab.type("Largest team", "3")
  expect tab.value("Smallest team") == "3" and on_card(tab, 1, ".verdict") == ["Too large"]
  expect tab.count(css(".suggestion")) == 0
  tab.type("Smallest team", "5")
  expect on_card(tab, 1, ".suggestion strong") == ["Move Yara Mansour to Team 1"]
  expect on_card(tab, 2, ".suggestion").is_empty()
}

test "a skill that's typed in any case is asked of every team" {
  tab = open_sample()
  tab.type("Skills that every team needs", "data,")
  tab.click("Add a team")
  expect on_card(tab, 1, ".skills li") == ["Coding", "Design", "Writing", "Data"]
  expect on_card(tab, 7, ".skills li")[3] == "No Data" and on_card(tab, 7, ".verdict") == ["Empty"]
}
