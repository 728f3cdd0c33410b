// Steps and questions that the page tests share.
import test_tabs { BrowserTab, css, open_tab, role, wait }

pub fn open_sample() -> BrowserTab {
  tab = open_tab("/")
  tab.click("Try a sample class")
  tab
}

// The texts of whatever matches a selector on one team's card.
pub fn on_card(tab: BrowserTab, team: Int, selector: Str) -> List<Text> {
  tab.texts(css("#team-{team} {selector}"))
}

pub fn times(tab: BrowserTab, team: Int) -> List<Text> { on_card(tab, team, ".times li") }

pub fn members(tab: BrowserTab, team: Int) -> Text {
  first_names(on_card(tab, team, ".member .name"))
}

pub fn unplaced(tab: BrowserTab) -> Text { first_names(tab.texts(css(".tray .member .name"))) }

fn first_names(names: [Text]) -> Text { names.map(name => Text(name.cut(' ').0)).join(" ") }

// Drags a student to the top of a list, and doesn't let go.
pub fn hold_over(tab: BrowserTab, name: Str, place: Str) {
  tab.hover(css(".member .name", text: name))
  tab.pointer_down()
  tab.point_at(css("{place} .members"), 60.0, 12.0)
  wait(100ms)
  tab.point_at(css("{place} .members"), 62.0, 6.0)
  wait(500ms)
}

pub fn move_to(tab: BrowserTab, name: Str, place: Str) {
  hold_over(tab, name, place)
  tab.pointer_up()
  wait(500ms)
}

pub fn paste_rows(tab: BrowserTab, rows: [Str]) {
  tab.click("Paste answers")
  tab.paste("Survey answers", rows.join("\n"))
}

pub fn preview(tab: BrowserTab) -> List<Text> { tab.texts(css("dialog tbody tr:has(td + td)")) }

pub fn notes(tab: BrowserTab) -> List<Text> { tab.texts(css(".notes li")) }

pub fn tick(tab: BrowserTab, option: Str) { tab.click(role(:checkbox, option)) }

pub fn add_as_one_team(tab: BrowserTab) {
  tab.click("Add to class")
  tab.type("Smallest team", "2")
  tab.click("Add a team")
  for name in tab.texts(css(".tray .member .name")) { give_team(tab, name, "Team 1") }
}

// Team 1 is Ann and Bo, and Team 2 is Cy and Di. It's saved as the page did before it had locks.
pub fn open_four() -> BrowserTab {
  tab = open_tab("/")
  tab.store(
    :local,
    "class",
    `{"students":[{"id":1,"name":"Ann","team":1},{"id":2,"name":"Bo","team":1},{"id":3,"name":"Cy","team":2},{"id":4,"name":"Di","team":2}],"teams":[{"id":1},{"id":2}],"needs":{"smallest":2,"largest":3}}`,
  )
  add_rows(tab, [
    "Name\tFree hours\tTopics",
    "Ann\tMon 2-4; Tue 2-4\tBees, Maps",
    "Bo\tMon 2-4; Wed 2-4\tBees, Maps",
    "Cy\tTue 2-4; Thu 2-4\tMaps, Bees",
    "Di\tWed 2-4; Thu 2-4\tMaps, Bees",
  ])
  tab
}

pub fn add_rows(tab: BrowserTab, rows: [Str]) {
  paste_rows(tab, rows)
  tab.click("Add to class")
}

pub fn give_team(tab: BrowserTab, name: Str, team: Str) {
  tab.click(name)
  tab.type("Team", team)
  tab.click("Save")
}

pub fn lock_all(tab: BrowserTab) {
  tab.click("Locks")
  tab.click("Lock all teams")
}

pub fn locked(tab: BrowserTab) -> Text {
  first_names(tab.texts(css(".member:has([aria-pressed=true]) .name")))
}

pub fn topics_shown(tab: BrowserTab) -> List<Text> { tab.texts(css(".topic strong")) }

// This leaves the dialog open.
pub fn try_to_keep(tab: BrowserTab, one: Str, other: Str, how: Str) {
  tab.click("Pairs")
  for name in [one, other] {
    tab.type("Two students", name)
    tab.click(css("dialog [role=option]", text: name))
  }

  tab.click("Keep {how}")
}

pub fn keep(tab: BrowserTab, one: Str, other: Str, how: Str) {
  try_to_keep(tab, one, other, how)
  tab.click("Close")
}

pub fn pairs_listed(tab: BrowserTab) -> List<Text> {
  tab.click("Pairs")
  found = tab.texts(css("dialog .list li"))
  tab.click("Close")
  found
}
