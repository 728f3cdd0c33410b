import test_tabs { BrowserTab, css, open_tab, wait }
import ../formats/sample
import ./helpers {
  add_rows, give_team, keep, lock_all, locked, members, on_card, open_four, paste_rows, times,
  topics_shown, unplaced,
}

with test_tabs

fn larks_and_owls() -> BrowserTab {
  tab = open_tab("/")
  paste_rows(tab, [
    "Name,Free", "Ann,Mon 9-12", "Bo,Tue 5-9", "Cy,Mon 10-1", "Di,Tue 6-8", "Ed,Mon 8-11",
    "Flo,Tue 4-7",
  ])
  tab.click("Add to class")
  tab
}

test "arranging finds the only teams that can meet, and is undone in one step" {
  tab = larks_and_owls()
  tab.click("Arrange teams")
  wait(1s)
  expect [members(tab, 1), members(tab, 2)].sorted() == ["Ann Cy Ed", "Bo Di Flo"]
  expect tab.texts(css(".times li")).sorted() == ["Mon 10–11 am", "Tue 6–7 pm"]
  tab.click("Undo")
  expect tab.is_visible("No teams yet") and unplaced(tab) == "Ann Bo Cy Di Ed Flo"
}

test "a change that's made while arranging is kept" {
  tab = larks_and_owls()
  tab.click("Arrange teams")
  tab.click("Add a team")
  wait(1s)
  expect tab.is_visible("Arranging was stopped, since the class changed meanwhile.")
  expect tab.texts(css(".verdict")) == ["Empty"]
}

test "the notice after arranging never covers Add to class" {
  set_time_limit(120s)
  (width, height) = each((1024, 640), (360, 740))
  tab = larks_and_owls()
  tab.resize(width, height)
  tab.click("Arrange teams")
  wait(1s)
  notice = "Arrange again for another draft, or Undo to go back."
  expect tab.is_visible(notice)
  paste_rows(tab, [sample.answers])
  button = tab.bounding_box("Add to class")
  expect not (tab.is_visible(notice) and tab.bounding_box(css(".toast")).overlaps(button))
  tab.click("Add to class")
  expect tab.has_text(css(".tally"), "6 of 33") and tab.is_visible(notice)
}

fn arrange_now(tab: BrowserTab) {
  tab.click("Arrange teams")
  wait(1s)
}

fn refusal(reason: Str) -> List<Text> {
  ["The teams weren't arranged. {reason} Unlock someone, or remove a pair."]
}

test "arranging changes nothing and names the students, until the deadlock is mended" {
  tab = open_four()
  keep(tab, "Ann", "Di", "together")
  for name in ["Ann", "Di"] { tab.click("Lock {name}") }
  expect tab.count(css(".refusal")) == 0
  before = tab.stored(:local, "class")
  arrange_now(tab)
  expect tab.stored(:local, "class") == before
  expect tab.texts(css(".refusal"))
    == refusal("Ann and Di should be together, but are locked on Team 1 and Team 2.")
  give_team(tab, "Di", "Team 1")
  expect tab.count(css(".refusal")) == 0

  tab.click("Lock Di")
  tab.click("Lock Bo")
  keep(tab, "Bo", "Di", "apart")
  expect tab.count(css(".refusal")) == 0
  arrange_now(tab)
  expect tab.texts(css(".refusal")) == refusal(
    "Bo and Di should be apart, but their groups are both held on Team 1, by the locks on Bo and Ann."
  )
}

test "a class that was saved by hand with two of a group kept apart isn't arranged" {
  tab = open_tab("/")
  students = `"students":[{"id":1,"name":"Ann"},{"id":2,"name":"Bo"}]`
  both = `{"kind":"together","one":1,"other":2},{"kind":"apart","one":1,"other":2}`
  tab.store(:local, "class", "\{{students},\"pairs\":[{both}]}")
  arrange_now(tab)
  expect tab.texts(css(".refusal")) == refusal("Ann and Bo are kept both apart and together.")
}

test "arranging keeps a lock and a pair after a reload, and is undone without them" {
  tab = open_four()
  keep(tab, "Ann", "Bo", "apart")
  tab.click("Lock Ann")
  tab.reload()
  for _ in 0..5 {
    arrange_now(tab)
    expect members(tab, 1) == "Ann Cy" and members(tab, 2) == "Bo Di"
    tab.click("Undo")
    expect members(tab, 1) == "Ann Bo" and members(tab, 2) == "Cy Di"
    expect locked(tab) == "Ann" and on_card(tab, 1, ".verdict") == ["Pair broken"]
  }

  tab.click("Lock Bo")
  arrange_now(tab)
  expect tab.texts(css(".refusal"))
    == refusal("Ann and Bo should be apart, but are both locked on Team 1.")
  expect members(tab, 1) == "Ann Bo" and members(tab, 2) == "Cy Di"
}

test "a pair and the sizes come before a meeting time" {
  tab = open_four()
  keep(tab, "Ann", "Di", "together")
  expect tab.texts(css(".verdict")) == ["Pair broken", "Pair broken"]
  arrange_now(tab)
  expect [members(tab, 1), members(tab, 2)].sorted() == ["Ann Di", "Bo Cy"]
  expect tab.texts(css(".verdict")) == ["Can't meet", "Can't meet"]
  expect tab.count(css(".times li, .suggestion")) == 0
}

test "with all teams locked, arranging places just the latecomers" {
  tab = open_four()
  lock_all(tab)
  add_rows(tab, [
    "Name\tFree hours\tTopics",
    "Ann\tMon 2-4; Tue 2-4\tMaps, Bees",
    "Cy\tTue 2-4; Thu 2-4\tBees, Maps",
    "Ed\tThu 2-4\tBees, Maps",
    "Fay\tMon 2-4\tMaps, Bees",
  ])
  arrange_now(tab)
  expect members(tab, 1) == "Ann Bo Fay" and members(tab, 2) == "Cy Di Ed"
  expect times(tab, 1) == ["Mon 2–4 pm"] and times(tab, 2) == ["Thu 2–4 pm"]
  expect topics_shown(tab) == ["Bees", "Maps"] and locked(tab) == "Ann Bo Cy Di"
  tab.click("Locks")
  tab.click("Unlock all teams")
  expect topics_shown(tab) == ["Maps", "Bees"]
}

test "arranging removes the last team that has nobody locked" {
  tab = open_four()
  tab.click("Add a team")
  tab.click("Lock Cy")
  give_team(tab, "Cy", "Team 3")
  expect locked(tab) == "Cy"
  arrange_now(tab)
  expect tab.texts(css(".team h2")) == ["Team 1", "Team 3"] and members(tab, 3).contains("Cy")
  expect tab.texts(css(".headcount")) == ["2 students", "2 students"]
  expect tab.texts(css(".verdict")) == ["Ready", "Ready"]
  tab.click(css("#team-3 .topic"))
  tab.click("Remove this team")
  expect unplaced(tab).contains("Cy")
  give_team(tab, "Cy", "Team 1")
  expect locked(tab) == ""
}

test "a latecomer follows their pair onto a locked team, and a team is added for the others" {
  tab = open_four()
  lock_all(tab)
  paste_rows(tab, ["Name,Free hours", "Ed,Fri 2-4", "Fay,Fri 2-4"])
  tab.paste("Class list", "Gus")
  tab.click("Add to class")
  keep(tab, "Gus", "Ann", "together")
  arrange_now(tab)
  expect [1, 2, 3].map(team => members(tab, team)) == ["Ann Bo Gus", "Cy Di", "Ed Fay"]
  expect tab.texts(css(".verdict")) == ["Hours unknown", "Ready", "Ready"]
  expect times(tab, 1).is_empty() and times(tab, 2) == ["Thu 2–4 pm"]
  expect times(tab, 3) == ["Fri 2–4 pm"] and topics_shown(tab)[..2] == ["Bees", "Maps"]
}
