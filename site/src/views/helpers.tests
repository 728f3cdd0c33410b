// Steps and questions that the page tests share.
import test_tabs { BrowserTab, css, open_tab }

pub fn open_sample() -> BrowserTab {
  tab = open_tab("/")
  tab.click("Try a sample class")
  tab
}

// The texts of whatever matches a selector on one team's card.
pub fn on_card(tab: BrowserTab, team: Int, selector: Str) -> List<Text> {
  tab.texts(css("#team-{team} {selector}"))
}

pub fn times(tab: BrowserTab, team: Int) -> List<Text> { on_card(tab, team, ".times li") }
