// Steps and questions that the page tests share.
import test_tabs { BrowserTab, css, open_tab, wait }

pub fn open_sample() -> BrowserTab {
  tab = open_tab("/")
  tab.click("Try a sample class")
  tab
}

// The texts of whatever matches a selector on one team's card.
pub fn on_card(tab: BrowserTab, team: Int, selector: Str) -> List<Text> {
  tab.texts(css("#team-{team} {selector}"))
}

pub fn times(tab: BrowserTab, team: Int) -> List<Text> { on_card(tab, team, ".times li") }

pub fn members(tab: BrowserTab, team: Int) -> Text {
  first_names(on_card(tab, team, ".member .name"))
}

pub fn unplaced(tab: BrowserTab) -> Text { first_names(tab.texts(css(".tray .member .name"))) }

fn first_names(names: [Text]) -> Text { names.map(name => Text(name.cut(' ').0)).join(" ") }

// Drags a student to the top of a list, and doesn't let go.
pub fn hold_over(tab: BrowserTab, name: Str, place: Str) {
  tab.hover(css(".member .name", text: name))
  tab.pointer_down()
  tab.point_at(css("{place} .members"), 60.0, 12.0)
  wait(100ms)
  tab.point_at(css("{place} .members"), 62.0, 6.0)
  wait(500ms)
}

pub fn move_to(tab: BrowserTab, name: Str, place: Str) {
  hold_over(tab, name, place)
  tab.pointer_up()
  wait(500ms)
}

pub fn paste_rows(tab: BrowserTab, rows: [Str]) {
  tab.click("Paste answers")
  tab.paste("Survey answers", rows.join("\n"))
}
