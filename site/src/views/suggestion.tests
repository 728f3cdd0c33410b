import test_tabs { css, open_tab }
import ./helpers {
  add_rows, give_team, keep, members, on_card, open_four, open_sample, paste_rows, times,
}

with test_tabs

test "the one who prevents a meeting is named, and the swap does what it says" {
  tab = open_sample()
  expect on_card(tab, 2, ".diagnosis p") == ["Hugo Lindqvist's schedule prevents a meeting."]
  expect on_card(tab, 2, ".member:has(.danger) .name") == ["Hugo Lindqvist"]
  expect on_card(tab, 2, ".suggestion strong") == ["Swap Hugo Lindqvist with Luis Ortega"]
  expect on_card(tab, 2, ".suggestion small")
    == ["Team 2 meets Tue 9:30 am–12 pm", "Team 3 meets Tue 5–8:30 pm"]
  tab.click(css("#team-2 .suggestion"))
  expect members(tab, 2) == "Elena Farid Grace Luis" and members(tab, 3) == "Hugo Imani Jonas Keiko"
  expect times(tab, 2)[0] == "Tue 9:30 am–12 pm" and times(tab, 3)[0] == "Tue 5–8:30 pm"
  expect on_card(tab, 2, ".diagnosis").is_empty()
}

test "a missing skill is filled from a team that can spare it" {
  tab = open_sample()
  expect on_card(tab, 4, ".diagnosis p") == ["Nobody has listed Design."]
  expect on_card(tab, 4, ".suggestion small")[0].ends_with(", gains Design")
  tab.click(css("#team-4 .suggestion"))
  expect on_card(tab, 4, ".verdict") == ["Ready"] and on_card(tab, 6, ".verdict") == ["Ready"]
}

test "nothing is suggested for a team that's waiting for someone's hours" {
  tab = open_sample()
  expect on_card(tab, 5, ".diagnosis p") == ["Hours are unknown for Sam Whitfield."]
  expect on_card(tab, 5, ".suggestion").is_empty()
}

test "a suggestion owns up to a skill that it would cost" {
  tab = open_sample()
  tab.type("Skills that every team needs", "Presenting,")

  // The card now prefers a swap that costs nothing, and the one with Luis comes second.
  expect on_card(tab, 2, ".suggestion small")[1] == "Team 6 meets Mon 5–6 pm"
  tab.click("Hugo Lindqvist")
  expect tab.texts(css("dialog .suggestion small"))[3]
    == "Team 3 meets Tue 5–8:30 pm, but loses Presenting"
}

test "the page says when nobody is to blame, and when it has nothing to suggest" {
  tab = open_sample()
  tab.click("Grace Kim")
  tab.type("Free hours", "Sun 1-3")
  tab.click("Save")
  expect on_card(tab, 2, ".diagnosis > *") == [
    "There's no time to meet, and no one person is the reason.",
    "No single move or swap leaves both teams in good shape.",
  ]
}

test "someone who is never free is named even if they're alone on a team" {
  tab = open_sample()
  tab.click("Add a team")
  tab.click("Yara Mansour")
  tab.type("Free hours", "none")
  tab.type("Team", "Team 7")
  tab.click("Save")
  expect on_card(tab, 7, ".verdict") == ["Can't meet"]
  expect on_card(tab, 7, ".diagnosis p") == [
    "Yara Mansour's schedule prevents a meeting. Nobody has listed Coding or Writing. The team is too small.",
  ]
}

test "a broken pair is offered a swap that moves nobody locked, or she's told why not" {
  set_time_limit(120s)
  tab = open_four()
  keep(tab, "Ann", "Bo", "apart")
  tab.click("Lock Ann")
  expect on_card(tab, 1, ".suggestion strong") == ["Swap Bo with Cy"]
  expect on_card(tab, 1, ".suggestion small")
    == ["Team 1 meets Tue 2–4 pm", "Team 2 meets Wed 2–4 pm"]
  tab.click("Lock Cy")
  reason = "Your locks or pairs rule out every move or swap that would work."
  expect on_card(tab, 1, ".diagnosis > *") == ["Ann and Bo should be apart.", reason]
  tab.click("Ann")
  expect tab.texts(css("dialog .suits > *")) == ["Teams that would suit", reason]
  tab.click("Cancel")
  tab.click("Lock Cy")
  tab.click(css("#team-1 .suggestion"))
  expect members(tab, 1) == "Ann Cy" and tab.texts(css(".verdict")) == ["Ready", "Ready"]
}

const early_and_late: List<Str> = [
  "Name\tFree hours\tSkills\tTopics",
  "Ann\tMon 2-4\tCoding\tBees, Maps",
  "Bo\tMon 3-5\tDesign\tBees",
  "Cy\tTue 9-11\tCoding\tMaps, Bees",
  "Di\tTue 10-12\tDesign\tMaps",
]

// README.md's example has the same rows in this form, and takes the steps of the next test.
const as_in_readme = """
  Name,Free hours,Skills,Topics
  Ann,Mon 2-4,Coding,Bees > Maps
  Bo,Mon 3-5,Design,Bees
  Cy,Tue 9-11,Coding,Maps > Bees
  Di,Tue 10-12,Design,Maps
  """

test "one swap gives two teams their times and their skills, and the message has them" {
  set_time_limit(120s)
  tab = open_tab("/")
  add_rows(tab, [each(early_and_late.join("\n"), Text(as_in_readme))])
  tab.type("Largest team", "2")
  for skill in ["Coding,", "Design,"] { tab.type("Skills that every team needs", skill) }
  for _ in 0..2 { tab.click("Add a team") }
  for (name, team) in [("Ann", 1), ("Cy", 1), ("Bo", 2), ("Di", 2)] {
    give_team(tab, name, "Team {team}")
  }

  expect tab.texts(css(".verdict")) == ["Can't meet", "Can't meet"]
  expect on_card(tab, 1, ".suggestion strong") == ["Swap Ann with Di"]
  expect on_card(tab, 1, ".suggestion small")
    == ["Team 1 meets Tue 10–11 am, gains Design", "Team 2 meets Mon 3–4 pm, gains Coding"]
  tab.click(css("#team-1 .suggestion"))
  expect tab.texts(css(".verdict")) == ["Ready", "Ready"]
  tab.click("Export")
  tab.click("Copy text")
  expect tab.copied() == """
    Team 1: Maps
    Best times: Tue 10–11 am
    - Cy
    - Di

    Team 2: Bees
    Best times: Mon 3–4 pm
    - Ann
    - Bo

    """
}

test "the cards and the dialogs each say why they have nothing to suggest" {
  set_time_limit(120s)
  tab = open_tab("/")
  paste_rows(tab, early_and_late)
  tab.paste("Class list", "Ed")
  tab.click("Add to class")
  tab.type("Smallest team", "2")
  tab.type("Largest team", "3")
  for _ in 0..2 { tab.click("Add a team") }
  for name in ["Ann", "Bo", "Cy", "Di"] { give_team(tab, name, "Team 1") }
  give_team(tab, "Ed", "Team 2")

  expect on_card(tab, 1, ".diagnosis > *") == [
    "There's no time to meet, and no one person is the reason. The team is too large.",
    "No single move or swap leaves both teams in good shape.",
  ]
  expect on_card(tab, 2, ".diagnosis > *")
    == ["Hours are unknown for Ed. The team is too small.", "Ask when they're free."]
  tab.click("Ed")
  expect tab.texts(css("dialog .suits p")) == ["None can be suggested until their hours are known."]
  tab.click("Cancel")
  tab.click("Ann")
  expect tab.texts(css("dialog .suits p"))
    == ["No move or swap leaves the teams within size and with a time to meet."]
}
