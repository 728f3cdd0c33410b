// The answers here were worked out by hand from formats/sample.tsv.
import test_tabs { BrowserTab, css, role, wait }
import ./helpers { give_team, keep, on_card, open_four, open_sample, times }

with test_tabs

test "each card gives its team's verdict, times and skills" {
  tab = open_sample()
  expect tab.texts(css(".verdict"))
    == ["Ready", "Can't meet", "Ready", "Skill gap", "Hours unknown", "Ready"]
  expect times(tab, 1) == ["Mon 1–4:30 pm", "Wed 1–4:30 pm", "Fri 12–3 pm"]
  expect times(tab, 2).is_empty()
  expect on_card(tab, 4, ".skills li") == ["Coding", "No Design", "Writing"]
}

test "a team with someone unknown has no times, and nothing shaded as free" {
  tab = open_sample()
  expect times(tab, 5).is_empty()
  expect tab.count(css("#team-5 .block.free")) == 0 and tab.count(css("#team-5 .block.near")) == 3
  expect tab.count(css("#team-1 .block.free")) == 4
}

// Measures each block as a day and two times in half hours. The sample's grids run from 9 to 9.
fn drawn(tab: BrowserTab, team: Int, shade: Str) -> List<(Int, Int, Int)> {
  days = tab.bounding_boxes(css("#team-{team} .day"))
  tab.bounding_boxes(css("#team-{team} .block.{shade}")).map(block => {
    day = days.find_where(column => column.overlaps(block)) else panic("a block is in no day")
    from = 18.0 + 24.0 * (block.y - days[day].y) / days[day].height
    to = from + 24.0 * block.height / days[day].height
    (Int(day), from.round().to_int_clamped(0, 48), to.round().to_int_clamped(0, 48))
  })
}

test "a grid draws each stretch on its day and at its hours" {
  tab = open_sample()
  expect on_card(tab, 1, ".axis span") == ["9a", "12p", "3p", "6p", "9p"]
  expect drawn(tab, 1, "free") == [(0, 26, 33), (1, 20, 24), (2, 26, 33), (4, 24, 30)]
  expect drawn(tab, 2, "near") == [(0, 20, 24), (1, 19, 26), (3, 19, 26), (4, 20, 24)]
  expect drawn(tab, 2, "clash") == [(0, 34, 42), (1, 34, 42), (2, 34, 42), (3, 34, 42), (5, 20, 32)]
}

test "the legend says that the red bars are free hours" {
  expect open_sample().texts(css(".legend li:has(.clash)"))
    == ["When the student who's in the way is free"]
}

test "the grids grow to take in early and late hours" {
  tab = open_sample()
  tab.click("Dev Patel")
  tab.type("Free hours", "Mon 7am-10pm")
  tab.click("Save")
  expect on_card(tab, 1, ".axis span") == ["6a", "9a", "12p", "3p", "6p", "9p", "12a"]
}

test "the keyboard can find out the dashed hours that she's told to ask about" {
  tab = open_sample()
  tab.press_in(css("#team-5 .topic"), "tab")
  wait(1s)
  expect tab.texts(role(:tooltip))
    == ["Suits all but those flagged: Tue 1–4 pm; Wed 4–7 pm; Fri 1–5 pm."]
}

test "every time that the pointer can read on a card is shown to the keyboard" {
  tab = open_sample()
  for team in 1..=6 {
    tab.press_in(css("#team-{team} .topic"), "tab")
    wait(1s)
    shown = tab.texts(role(:tooltip)).join("")
    for day in 2..=8 {
      blocks = "#team-{team} .day:nth-of-type({day}) .block"
      for place in 1..=tab.count(css(blocks)) {
        tip = tab.attribute(css("{blocks}:nth-child({place})"), "data-tip")
        expect tip is some(time) and shown.contains(time)
      }
    }
  }
}

test "a team with a broken pair isn't ready, and only the spreadsheet says why" {
  tab = open_four()
  tab.click("Export")
  tab.click("Copy text")
  before = tab.copied()
  tab.click("Close")
  keep(tab, "Ann", "Bo", "apart")
  tab.click("Lock Ann")
  expect tab.texts(css(".verdict")) == ["Pair broken", "Ready"] and times(tab, 1) == ["Mon 2–4 pm"]
  expect on_card(tab, 1, ".diagnosis p") == ["Ann and Bo should be apart."]
  expect tab.texts(css(".tally li"))[0] == "1 of 2 teams ready"
  tab.click("Export")
  tab.click("Copy text")
  expect before is not none and tab.copied() == before
  tab.click("Download CSV")
  expect tab.downloads()[0].body
    .contains("Team 1,Bo,,Bees,Mon 2–4 pm,Ann and Bo should be apart.\r\n")
}

test "a broken pair is the verdict, unless the team can't meet" {
  tab = open_four()
  keep(tab, "Ann", "Bo", "together")
  give_team(tab, "Bo", "Team 2")
  expect tab.texts(css(".verdict")) == ["Pair broken", "Can't meet"]
  for team in 1..=2 {
    expect tab.has_text(
      css("#team-{team} .diagnosis"),
      "Ann and Bo should be together, but are on different teams.",
    )
  }

  tab.click("Ann")
  tab.type("Free hours", "")
  tab.click("Save")
  expect on_card(tab, 1, ".verdict") == ["Pair broken"]
}
