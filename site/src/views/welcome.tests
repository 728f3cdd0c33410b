import test_tabs { css, open_tab }
import ./helpers { open_sample }

with test_tabs

test "the toy team's hours shrink as people join" {
  tab = open_tab("/")
  expect tab.is_visible("Best time: Mon 11 am–6 pm")
  tab.click("Cy")
  expect tab.is_visible("Best time: Mon 11 am–4 pm")
  tab.click("Dee")
  expect tab.is_visible("There's no time to meet.") and tab.count(css(".block")) == 0
}

test "starting a new class asks first, and can be undone" {
  tab = open_sample()
  tab.click("New class")
  tab.click("Cancel")
  expect tab.count(css(".team")) == 6
  tab.click("New class")
  tab.click("Remove them")
  expect tab.is_visible("Paste your survey")
  tab.click("Undo")
  expect tab.count(css(".team")) == 6
}

test "a saved class with someone on a missing team isn't loaded, and the page says so" {
  tab = open_tab("/")
  tab.store(:local, "class", `{"students":[{"id":1,"name":"Ann","team":9}]}`)
  expect tab.is_visible("The class that was saved in this browser couldn't be read.")
}
