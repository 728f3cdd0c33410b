import csv
import test_tabs { BrowserTab, css, open_tab, wait }
import ./helpers {
  add_rows, give_team, hold_over, lock_all, members, on_card, open_four, times, topics_shown,
}

with test_tabs

const first_best = "Mon 1–5 pm; Tue 2–5 pm; Wed 9–11 am"
const second_best = "Tue 2–4 pm; Thu 2–3 pm"

// It was saved before there were regular times.
fn open_class() -> BrowserTab {
  tab = open_four()
  add_rows(tab, [
    "Name\tFree hours\tTopics",
    "Ann\tMon 1-5; Tue 2-5; Wed 9-11; Fri 9-10\tBees, Maps",
    "Bo\tMon 1-6; Tue 1-5; Wed 9-11; Fri 9-12\tBees, Maps",
    "Cy\tTue 2-4; Thu 2-3\tMaps, Bees",
    "Di\tTue 2-4; Thu 1-3\tMaps, Bees",
  ])
  tab
}

fn pick(tab: BrowserTab, team: Int, start: Str) {
  tab.click(css("#team-{team} .topic"))
  tab.type("Regular time", start)
  tab.press("escape")
}

// The choices, and the one that's chosen.
fn picker(tab: BrowserTab, team: Int) -> (List<Text>, Text) {
  tab.click(css("#team-{team} .topic"))
  found = (tab.texts(css(".regular-time option")), tab.value("Regular time"))
  tab.press("escape")
  found
}

// The message and the CSV file.
fn exports(tab: BrowserTab) -> (Text, Text) {
  tab.click("Export")
  tab.click("Copy text")
  tab.click("Download CSV")
  tab.click("Close")
  file = tab.downloads().last() else panic("a file is downloaded")
  (tab.copied() else panic("the message is copied"), file.body.utf8_lossy())
}

// The card, the message and each member's row must all give just these times.
fn expect_times(tab: BrowserTab, team: Int, expected: Str) {
  expect times(tab, team).join("; ") == expected
  (message, file) = exports(tab)
  expect message.contains("Team {team}: {topics_shown(tab)[team - 1]}\nBest times: {expected}\n")
  rows = csv.rows(file, ',').filter(row => row[0] == "Team {team}")
  expect rows.map(row => row[1]).join(" ") == members(tab, team)
  expect rows.all(row => row.size == 6 and row[4] == expected)
}

test "a regular time is picked from every start that would do, and is listed first" {
  tab = open_class()
  expect_times(tab, 2, second_best)
  expect picker(tab, 2) == (["None", "Tue 2 pm", "Tue 2:30 pm", "Tue 3 pm", "Thu 2 pm"], "")
  pick(tab, 2, "Tue 2:30 pm")
  expect picker(tab, 2).1 == "Tue 2:30 pm"
  expect_times(tab, 2, "Tue 2:30–3:30 pm (regular); {second_best}")
  expect_times(tab, 1, first_best)
  expect exports(tab).0.ends_with("""
    Team 2: Maps
    Best times: Tue 2:30–3:30 pm (regular); Tue 2–4 pm; Thu 2–3 pm
    - Cy
    - Di

    """)
}

test "a regular time can be outside the three best" {
  tab = open_class()
  pick(tab, 1, "Fri 9 am")
  expect_times(tab, 1, "Fri 9–10 am (regular); {first_best}")
  expect on_card(tab, 1, ".verdict") == ["Ready"]
}

test "a best time isn't repeated, each change is a step of Undo, and clearing leaves no trace" {
  set_time_limit(120s)
  tab = open_class()
  before = exports(tab)
  pick(tab, 2, "Thu 2 pm")
  expect_times(tab, 2, "Thu 2–3 pm (regular); Tue 2–4 pm")
  pick(tab, 2, "Tue 3 pm")
  expect_times(tab, 2, "Tue 3–4 pm (regular); {second_best}")
  tab.click("Undo")
  expect_times(tab, 2, "Thu 2–3 pm (regular); Tue 2–4 pm")
  pick(tab, 2, "None")
  expect exports(tab) == before
  tab.click("Undo")
  expect times(tab, 2)[0] == "Thu 2–3 pm (regular)"
}

test "a regular time outlasts a reload, a paste and a new member who's free then" {
  tab = open_class()
  pick(tab, 2, "Tue 2 pm")
  tab.reload()
  add_rows(tab, ["Name,Free hours", "Ed,Tue 1-3:30"])
  give_team(tab, "Ed", "Team 2")
  expect_times(tab, 2, "Tue 2–3 pm (regular); Tue 2–3:30 pm")
}

test "a regular time lasts for the meeting length" {
  tab = open_class()
  pick(tab, 1, "Mon 1 pm")
  tab.type("Meeting length", "2 hours")
  expect_times(tab, 1, "Mon 1–3 pm (regular); {first_best}")

  pick(tab, 1, "Wed 9 am")
  expect_times(tab, 1, "Wed 9–11 am (regular); Mon 1–5 pm; Tue 2–5 pm")
}

test "a regular time outlasts locks and arranging, and comes back with its team" {
  set_time_limit(120s)
  tab = open_class()
  pick(tab, 1, "Wed 10 am")
  lock_all(tab)
  tab.click("Arrange teams")
  wait(1s)
  tab.click("Locks")
  tab.click("Unlock all teams")
  expect_times(tab, 1, "Wed 10–11 am (regular); {first_best}")
  tab.click(css("#team-1 .topic"))
  tab.click("Remove this team")
  expect tab.count(css(".team")) == 1
  tab.click("Undo")
  expect_times(tab, 1, "Wed 10–11 am (regular); {first_best}")
}

test "a new team doesn't get the regular time of a removed one that had its number" {
  tab = open_class()
  pick(tab, 2, "Tue 2 pm")
  tab.click(css("#team-2 .topic"))
  tab.click("Remove this team")
  tab.click("Add a team")
  expect picker(tab, 2) == (["None"], "")
  for name in ["Cy", "Di"] { give_team(tab, name, "Team 2") }
  expect_times(tab, 2, second_best)
}

test "two tabs keep each other's regular times and topics" {
  set_time_limit(120s)
  (first, second) = (open_class(), open_tab("/"))
  first.click(css("#team-1 .topic"))
  pick(second, 1, "Fri 9 am")
  first.type("Topic", "Maps (ranked by 2, first by 0)")
  first.press("escape")
  pick(first, 2, "Thu 2 pm")
  expect_times(second, 1, "Fri 9–10 am (regular); {first_best}")
  expect_times(second, 2, "Thu 2–3 pm (regular); Tue 2–4 pm")
  expect topics_shown(second) == ["Maps", "Bees"]
}

fn export_warnings(tab: BrowserTab) -> List<Text> {
  tab.click("Export")
  found = tab.texts(css("dialog .alert"))
  tab.click("Close")
  found
}

test "a regular time is kept but not listed while a member isn't free for all of it" {
  set_time_limit(120s)
  tab = open_class()
  pick(tab, 2, "Tue 3 pm")
  add_rows(tab, ["Name,Free hours", "Ed,Tue 1-3:30"])
  give_team(tab, "Ed", "Team 2")
  tab.reload()
  expect_times(tab, 2, "Tue 2–3:30 pm")
  expect on_card(tab, 2, ".verdict") == ["Ready"]
  expect on_card(tab, 2, ".absence")
    == ["The regular time isn't listed, since Ed isn't free for all of it."]
  expect export_warnings(tab) == ["Regular time left out, since it may not suit everyone: Team 2."]
  expect picker(tab, 2)
    == (["None", "Tue 3 pm (not listed)", "Tue 2 pm", "Tue 2:30 pm"], "Tue 3 pm")

  add_rows(tab, ["Name,Free hours", "Ed,Tue 1-4"])
  expect_times(tab, 2, "Tue 3–4 pm (regular); Tue 2–4 pm")
  expect tab.count(css(".absence")) == 0 and export_warnings(tab).is_empty()
}

test "someone unknown is never assumed free at the regular time, which can still be cleared" {
  set_time_limit(120s)
  tab = open_class()
  pick(tab, 2, "Thu 2 pm")
  add_rows(tab, ["Name,Free hours", "Ed,"])
  for name in ["Ed", "Ann"] { give_team(tab, name, "Team 2") }
  expect on_card(tab, 2, ".absence") == [
    "The regular time isn't listed, since Ann isn't free for all of it, and hours are unknown for Ed.",
  ]
  give_team(tab, "Ann", "Team 1")
  expect times(tab, 2).is_empty()
  expect on_card(tab, 2, ".absence")
    == ["The regular time isn't listed, since hours are unknown for Ed."]
  withheld = exports(tab)
  pick(tab, 2, "None")
  expect exports(tab) == withheld and tab.count(css(".absence")) == 0
}

test "a regular time isn't listed while meetings are too long for it" {
  tab = open_class()
  pick(tab, 1, "Wed 10 am")
  tab.type("Meeting length", "1.5 hours")
  expect_times(tab, 1, first_best)
  expect on_card(tab, 1, ".absence")
    == ["The regular time isn't listed, since Ann and Bo aren't free for all of it."]
  tab.type("Meeting length", "1 hour")
  expect_times(tab, 1, "Wed 10–11 am (regular); {first_best}")
}

test "a team that's emptied keeps its regular time for whoever joins it" {
  tab = open_class()
  pick(tab, 2, "Tue 2 pm")
  for name in ["Cy", "Di"] { give_team(tab, name, "No team") }
  expect times(tab, 2).is_empty() and tab.count(css(".absence")) == 0
  expect export_warnings(tab) == ["2 students have no team."]
  give_team(tab, "Ann", "Team 2")
  expect times(tab, 2)[0] == "Tue 2–3 pm (regular)"
}

test "holding a student over a team shows whether its regular time would last" {
  tab = open_class()
  pick(tab, 2, "Thu 2 pm")
  hold_over(tab, "Ann", "#team-2")
  expect times(tab, 2) == ["Tue 2–4 pm"]
  tab.press("escape")
  wait(500ms)
  expect times(tab, 2) == ["Thu 2–3 pm (regular)", "Tue 2–4 pm"]
}

test "a suggestion gives the same time as ever, whatever the regular one" {
  tab = open_class()
  pick(tab, 1, "Tue 3 pm")
  give_team(tab, "Cy", "Team 1")
  expect times(tab, 1)[0] == "Tue 3–4 pm (regular)"
  expect on_card(tab, 2, ".suggestion small")
    == ["Team 1 meets Mon 1–5 pm", "Team 2 meets Tue 2–4 pm"]
}

test "four long times fit on a card" {
  set_time_limit(120s)
  tab = open_class()
  add_rows(tab, ["Name\tFree hours", "Ann\tMWF 10:30-2:30; Thu 11:30-12:30", "Bo\tweekdays 9-5"])
  pick(tab, 1, "Thu 11:30 am")
  expect times(tab, 1).size == 4
  for width in [1280, 360] {
    tab.resize(width, 800)
    last = tab.bounding_box(css("#team-1 .times li:last-child"))
    expect last.y + last.height <= tab.bounding_box(css("#team-1 .members")).y
  }
}
