// Tests of the page as a whole. Those of each part are beside it, in views/.
import test_tabs { becomes_true, css, open_tab }
import ./formats/sample
import ./views/helpers { open_sample, paste_rows }

with test_tabs

test "a class of 270 is pasted, arranged and exported" {
  set_time_limit(5m)
  lines = sample.answers.lines()
  var rows: List<Text> = [lines[0]]
  for section in 1..=10 { rows += lines[1..].map(line => "{section} {line}") }

  tab = open_tab("/")
  paste_rows(tab, [rows.join("\n")])
  tab.click("Add to class")
  tab.type("Skills that every team needs", "Design,")
  tab.click("Arrange teams")
  expect becomes_true(10s, () => tab.has_text(css(".tally"), "270 of 270"))
  expect tab.count(css(".team")) == 67 and tab.count(css(".verdict.danger")) == 0
  team = tab.texts(css(".team:has(.times li) h2"))[0].cut(' ').1 else panic("it has a number")
  tab.click(css("#team-{team} .topic"))
  tab.type("Regular time", tab.texts(css(".regular-time option"))[1])
  tab.press("escape")
  tab.click("Export")
  tab.click("Download CSV")
  expect tab.downloads()[0].body.count(byte => byte == '\n') == 271
  expect tab.downloads()[0].body.contains(" (regular)")
}

test "every screen fits a phone" {
  tab = open_tab("/")
  tab.resize(360, 740)
  expect not tab.overflows_horizontally(css("html"))
  tab.click("Try a sample class")
  for opener in ["Hugo Lindqvist", "Paste answers", "Pairs", "Export"] {
    tab.click(opener)
    expect not tab.overflows_horizontally(css("html, dialog"))
    tab.press("escape")
  }

  tab.click("Students")
  expect not tab.overflows_horizontally(css("html"))
}

test "random use doesn't break the page" {
  set_time_limit(5m)
  open_sample().run_random_steps(150)
}
