import test_tabs
import ./helpers { give_team, locked, members, move_to, open_four, unplaced }

with test_tabs

test "a lock outlasts a reload, a new name and a move by hand, but not having no team" {
  tab = open_four()
  expect locked(tab) == ""
  tab.click("Lock Ann")
  tab.reload()
  tab.click("Ann")
  tab.type("Name", "Anne")
  tab.click("Save")
  move_to(tab, "Anne", "#team-2")
  expect members(tab, 2) == "Anne Cy Di" and locked(tab) == "Anne"
  give_team(tab, "Anne", "No team")
  expect unplaced(tab) == "Anne" and not tab.is_visible("Lock Anne")
  give_team(tab, "Anne", "Team 1")
  expect locked(tab) == "" and tab.is_visible("Lock Anne")
}

test "locking and unlocking a student are a step of Undo each" {
  tab = open_four()
  for _ in 0..2 { tab.click("Lock Bo") }
  expect locked(tab) == ""
  tab.click("Undo")
  expect locked(tab) == "Bo"
  tab.click("Undo")
  expect locked(tab) == ""
}
