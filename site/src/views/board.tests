import test_tabs { css, open_tab, wait }
import ./helpers { hold_over, keep, members, move_to, on_card, open_sample, times, unplaced }

with test_tabs

test "a team's week shrinks while a student is held over it, and stays so after the drop" {
  tab = open_sample()
  hold_over(tab, "Yara Mansour", "#team-1")
  expect times(tab, 1) == ["Mon 2–4:30 pm", "Wed 2–4:30 pm", "Fri 1–3 pm"]
  expect tab.count(css("#team-1 .block.free")) == 3
  expect tab.texts(css(".verdict"))
    == ["Ready", "Would clash", "2 hours left", "Would clash", "Can't tell", "5 hours left"]
  tab.pointer_up()
  tab.reload()
  expect members(tab, 1) == "Yara Amara Ben Chloe Dev" and unplaced(tab) == "Zoe Arjun"
  expect times(tab, 1) == ["Mon 2–4:30 pm", "Wed 2–4:30 pm", "Fri 1–3 pm"]
}

test "Escape calls off a drag, and its preview" {
  tab = open_sample()
  hold_over(tab, "Hugo Lindqvist", "#team-1")
  expect times(tab, 1).is_empty() and on_card(tab, 2, ".verdict") == ["Too small"]
  tab.press("escape")
  tab.pointer_up()
  wait(1s)
  expect times(tab, 1).size == 3 and times(tab, 2).is_empty()
  expect members(tab, 2) == "Elena Farid Grace Hugo"
}

test "adding someone unknown takes a team's times away, until that's undone" {
  tab = open_sample()
  move_to(tab, "Zoe Andersen", "#team-1")
  expect times(tab, 1).is_empty() and on_card(tab, 1, ".member .badge") == ["Unknown"]
  tab.press("ctrl+z")
  expect times(tab, 1).size == 3
  tab.click("Redo")
  expect times(tab, 1).is_empty() and tab.is_disabled("Redo")
}

test "two tabs keep each other's moves, and can't undo them" {
  set_time_limit(120s)
  first = open_sample()
  second = open_tab("/")
  move_to(first, "Hugo Lindqvist", ".tray")
  move_to(second, "Dev Patel", ".tray")
  expect unplaced(first) == "Dev Hugo Yara Zoe Arjun" and first.is_disabled("Undo")
  second.click("Undo")
  expect unplaced(first) == "Hugo Yara Zoe Arjun" and second.is_disabled("Undo")
}

test "a student can be moved with the keys alone" {
  tab = open_sample()
  tab.press_in("Move Yara Mansour", "space")
  expect on_card(tab, 1, ".verdict") == ["7 hours left"]
  tab.press("right")
  tab.press("space")
  expect members(tab, 1) == "Yara Amara Ben Chloe Dev"
}

test "a team with no room says so" {
  tab = open_sample()
  tab.type("Largest team", "4")
  tab.press_in("Move Yara Mansour", "space")
  expect on_card(tab, 1, ".verdict") == ["Full"]
}

test "teams can be built by hand from a long list" {
  tab = open_tab("/")
  for button in ["Paste answers", "Show an example", "Add to class", "Add a team"] {
    tab.click(button)
  }

  last_row = tab.bounding_box(css(".tray .members li:last-child"))
  expect last_row.y < tab.bounding_box(css(".legend")).y
  move_to(tab, "Ben Castillo", "#team-1")
  expect times(tab, 1) == ["Mon 11 am–5 pm", "Wed 11 am–5 pm", "Fri 11 am–5 pm"]
  expect on_card(tab, 1, ".headcount") == ["1 student"]
}

test "a student lands on the right team after an earlier team has been removed" {
  tab = open_sample()
  tab.click(css("#team-1 .topic"))
  tab.click("Remove this team")
  move_to(tab, "Dev Patel", "#team-3")
  expect members(tab, 3) == "Dev Imani Jonas Keiko Luis"
}

test "while a student is held, just the teams where they'd break a pair say so" {
  tab = open_sample()
  keep(tab, "Yara Mansour", "Dev Patel", "apart")
  keep(tab, "Imani Brooks", "Jonas Weber", "apart")
  tab.press_in("Move Yara Mansour", "space")
  expect tab.texts(css(".team:has(.caveat) h2")) == ["Team 1"]
  expect on_card(tab, 1, ".caveat") == ["Would break a pair"]
    and on_card(tab, 1, ".welcoming").is_empty()
  tab.press("right")
  expect on_card(tab, 1, ".verdict") == ["Pair broken"] and tab.count(css(".caveat")) == 1
  tab.press("space")
  expect members(tab, 1) == "Yara Amara Ben Chloe Dev" and tab.count(css(".caveat")) == 0
}

test "holding one of a group over the tray breaks nothing, and over another team does" {
  tab = open_sample()
  keep(tab, "Ben Castillo", "Dev Patel", "together")
  tab.press_in("Move Dev Patel", "space")
  expect on_card(tab, 1, ".caveat").is_empty() and tab.count(css(".caveat")) == 5
  tab.press("left")
  expect on_card(tab, 1, ".verdict") == ["Too small"]
  for _ in 0..2 { tab.press("right") }
  expect on_card(tab, 1, ".verdict") == ["Pair broken"]
}
