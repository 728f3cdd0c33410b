import test_tabs { css }
import ./helpers { add_rows, locked, open_four, topics_shown, on_card, open_sample, unplaced }

with test_tabs

test "each team gets the topic that it likes best, until the instructor chooses" {
  tab = open_sample()
  expect tab.texts(css(".topic strong")) == [
    "Bike share map",
    "Food waste tracker",
    "Tutor matching",
    "Air quality alerts",
    "Oral history archive",
    "Library seat finder",
  ]
  expect on_card(tab, 1, ".topic small") == ["ranked by 4, first by 3"]
  tab.click(css("#team-1 .topic"))
  tab.type("Topic", "Oral history archive (ranked by 1, first by 0)")
  expect on_card(tab, 1, ".topic strong") == ["Oral history archive"]
  expect on_card(tab, 5, ".topic strong") == ["Rent fairness index"]
  tab.type("Topic", "Go by their rankings")
  expect on_card(tab, 1, ".topic strong") == ["Bike share map"]
}

test "an extra skill is asked of one team only" {
  tab = open_sample()
  tab.click(css("#team-1 .topic"))
  tab.type("Extra skills for this team", "Maps,")
  expect tab.texts(css(".skills .missing")) == ["No Maps", "No Design"]
}

test "removing a team keeps its students in the class" {
  tab = open_sample()
  tab.click(css("#team-1 .topic"))
  tab.click("Remove this team")
  expect tab.count(css(".team")) == 5 and unplaced(tab) == "Amara Ben Chloe Dev Yara Zoe Arjun"
}

test "one team is locked, and unlocking it frees its topic unless she chose that" {
  is_chosen = each(false, true)
  tab = open_four()
  tab.click(css("#team-1 .topic"))
  expect tab.is_disabled("Unlock team")
  if is_chosen { tab.type("Topic", "Bees (ranked by 2, first by 2)") }
  tab.click("Lock team")
  tab.press("escape")
  add_rows(tab, ["Name,Topics", "Ann,Maps", "Bo,Maps", "Cy,Bees"])
  expect locked(tab) == "Ann Bo" and topics_shown(tab) == ["Bees", "Maps"]
  tab.click(css("#team-1 .topic"))
  tab.click("Unlock team")
  expect locked(tab) == "" and topics_shown(tab)[0] == if is_chosen { "Bees" } else { "Maps" }
}
