import test_tabs { BrowserTab, css, open_tab, wait }
import ../formats/sample
import ./helpers { members, paste_rows, unplaced }

with test_tabs

fn larks_and_owls() -> BrowserTab {
  tab = open_tab("/")
  paste_rows(tab, [
    "Name,Free", "Ann,Mon 9-12", "Bo,Tue 5-9", "Cy,Mon 10-1", "Di,Tue 6-8", "Ed,Mon 8-11",
    "Flo,Tue 4-7",
  ])
  tab.click("Add to class")
  tab
}

test "arranging finds the only teams that can meet, and is undone in one step" {
  tab = larks_and_owls()
  tab.click("Arrange teams")
  wait(1s)
  expect [members(tab, 1), members(tab, 2)].sorted() == ["Ann Cy Ed", "Bo Di Flo"]
  expect tab.texts(css(".times li")).sorted() == ["Mon 10–11 am", "Tue 6–7 pm"]
  tab.click("Undo")
  expect tab.is_visible("No teams yet") and unplaced(tab) == "Ann Bo Cy Di Ed Flo"
}

test "a change that's made while arranging is kept" {
  tab = larks_and_owls()
  tab.click("Arrange teams")
  tab.click("Add a team")
  wait(1s)
  expect tab.is_visible("Arranging was stopped, since the class changed meanwhile.")
  expect tab.texts(css(".verdict")) == ["Empty"]
}

test "the notice after arranging never covers Add to class" {
  set_time_limit(120s)
  (width, height) = each((1024, 640), (360, 740))
  tab = larks_and_owls()
  tab.resize(width, height)
  tab.click("Arrange teams")
  wait(1s)
  notice = "Arrange again for another draft, or Undo to go back."
  expect tab.is_visible(notice)
  paste_rows(tab, [sample.answers])
  button = tab.bounding_box("Add to class")
  expect not (tab.is_visible(notice) and tab.bounding_box(css(".toast")).overlaps(button))
  tab.click("Add to class")
  expect tab.has_text(css(".tally"), "6 of 33") and tab.is_visible(notice)
}
