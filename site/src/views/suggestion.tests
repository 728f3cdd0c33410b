import test_tabs { css }
import ./helpers { keep, members, on_card, open_four, open_sample, times }

with test_tabs

test "the one who prevents a meeting is named, and the swap does what it says" {
  tab = open_sample()
  expect on_card(tab, 2, ".diagnosis p") == ["Hugo Lindqvist's schedule prevents a meeting."]
  expect on_card(tab, 2, ".member:has(.danger) .name") == ["Hugo Lindqvist"]
  expect on_card(tab, 2, ".suggestion strong") == ["Swap Hugo Lindqvist with Luis Ortega"]
  expect on_card(tab, 2, ".suggestion small")
    == ["Team 2 meets Tue 9:30 am–12 pm", "Team 3 meets Tue 5–8:30 pm"]
  tab.click(css("#team-2 .suggestion"))
  expect members(tab, 2) == "Elena Farid Grace Luis" and members(tab, 3) == "Hugo Imani Jonas Keiko"
  expect times(tab, 2)[0] == "Tue 9:30 am–12 pm" and times(tab, 3)[0] == "Tue 5–8:30 pm"
  expect on_card(tab, 2, ".diagnosis").is_empty()
}

test "a missing skill is filled from a team that can spare it" {
  tab = open_sample()
  expect on_card(tab, 4, ".diagnosis p") == ["Nobody has listed Design."]
  expect on_card(tab, 4, ".suggestion small")[0].ends_with(", gains Design")
  tab.click(css("#team-4 .suggestion"))
  expect on_card(tab, 4, ".verdict") == ["Ready"] and on_card(tab, 6, ".verdict") == ["Ready"]
}

test "nothing is suggested for a team that's waiting for someone's hours" {
  tab = open_sample()
  expect on_card(tab, 5, ".diagnosis p") == ["Hours are unknown for Sam Whitfield."]
  expect on_card(tab, 5, ".suggestion").is_empty()
}

test "a suggestion owns up to a skill that it would cost" {
  tab = open_sample()
  tab.type("Skills that every team needs", "Presenting,")

  // The card now prefers a swap that costs nothing, and the one with Luis comes second.
  expect on_card(tab, 2, ".suggestion small")[1] == "Team 6 meets Mon 5–6 pm"
  tab.click("Hugo Lindqvist")
  expect tab.texts(css("dialog .suggestion small"))[3]
    == "Team 3 meets Tue 5–8:30 pm, but loses Presenting"
}

test "the page says when nobody is to blame, and when it has nothing to suggest" {
  tab = open_sample()
  tab.click("Grace Kim")
  tab.type("Free hours", "Sun 1-3")
  tab.click("Save")
  expect on_card(tab, 2, ".diagnosis > *") == [
    "There's no time to meet, and no one person is the reason.",
    "No single move or swap leaves both teams in good shape.",
  ]
}

test "someone who is never free is named even if they're alone on a team" {
  tab = open_sample()
  tab.click("Add a team")
  tab.click("Yara Mansour")
  tab.type("Free hours", "none")
  tab.type("Team", "Team 7")
  tab.click("Save")
  expect on_card(tab, 7, ".verdict") == ["Can't meet"]
  expect on_card(tab, 7, ".diagnosis p") == [
    "Yara Mansour's schedule prevents a meeting. Nobody has listed Coding or Writing. The team is too small.",
  ]
}

test "a broken pair is offered a swap that moves nobody locked, or she's told why not" {
  tab = open_four()
  keep(tab, "Ann", "Bo", "apart")
  tab.click("Lock Ann")
  expect on_card(tab, 1, ".suggestion strong") == ["Swap Bo with Cy"]
  expect on_card(tab, 1, ".suggestion small")
    == ["Team 1 meets Tue 2–4 pm", "Team 2 meets Wed 2–4 pm"]
  tab.click("Lock Cy")
  reason = "Your locks or pairs rule out every move or swap that would work."
  expect on_card(tab, 1, ".diagnosis > *") == ["Ann and Bo should be apart.", reason]
  tab.click("Ann")
  expect tab.texts(css("dialog .suits > *")) == ["Teams that would suit", reason]
  tab.click("Cancel")
  tab.click("Lock Cy")
  tab.click(css("#team-1 .suggestion"))
  expect members(tab, 1) == "Ann Cy" and tab.texts(css(".verdict")) == ["Ready", "Ready"]
}
