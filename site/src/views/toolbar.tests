import test_tabs { css }
import ./helpers {
  add_rows, give_team, lock_all, locked, on_card, open_four, open_sample, times, topics_shown,
}

with test_tabs

test "a longer meeting drops the times that are too short for it" {
  tab = open_sample()
  tab.type("Meeting length", "3 hours")
  expect times(tab, 3) == ["Tue 5–8 pm", "Thu 5–8 pm"]
  expect tab.attribute(css("#team-3 .block.brief"), "data-tip") == "Sat 12–2 pm"
}

test "no swap is suggested between teams that would still be the wrong size" {
  tab = open_sample()
  expect on_card(tab, 2, ".suggestion").size == 1
  tab.type("Largest team", "3")
  expect tab.value("Smallest team") == "3" and on_card(tab, 1, ".verdict") == ["Too large"]
  expect tab.count(css(".suggestion")) == 0
  tab.type("Smallest team", "5")
  expect on_card(tab, 1, ".suggestion strong") == ["Move Yara Mansour to Team 1"]
  expect on_card(tab, 2, ".suggestion").is_empty()
}

test "a skill that's typed in any case is asked of every team" {
  tab = open_sample()
  tab.type("Skills that every team needs", "data,")
  tab.click("Add a team")
  expect on_card(tab, 1, ".skills li") == ["Coding", "Design", "Writing", "Data"]
  expect on_card(tab, 7, ".skills li")[3] == "No Data" and on_card(tab, 7, ".verdict") == ["Empty"]
}

test "all teams are locked in one step, and keep their topics until they're unlocked" {
  tab = open_four()
  lock_all(tab)
  tab.click("Undo")
  expect locked(tab) == ""
  tab.click("Redo")
  add_rows(tab, ["Name,Topics", "Ann,Maps", "Bo,Maps", "Cy,Bees", "Ed,Bees"])
  give_team(tab, "Ed", "Team 2")
  tab.reload()
  expect locked(tab) == "Ann Bo Cy Di" and topics_shown(tab) == ["Bees", "Maps"]
  tab.click("Locks")
  tab.click("Unlock all teams")
  expect locked(tab) == "" and topics_shown(tab) == ["Maps", "Bees"]
}
