import test_tabs { css, open_tab, role }
import ./helpers { members, on_card, open_sample, paste_rows, times, unplaced }

with test_tabs

test "filling in someone's hours gives their team its times" {
  tab = open_sample()
  tab.click("Sam Whitfield")
  tab.type("Free hours", "Tue 2-6; Sun morning")
  expect tab.count(css("dialog .block.free")) == 2
  tab.click("Save")
  expect times(tab, 5) == ["Tue 2–4 pm"]
}

test "clearing someone's hours makes them unknown again" {
  tab = open_sample()
  tab.click("Dev Patel")
  tab.type("Free hours", "")
  tab.click("Save")
  expect times(tab, 1).is_empty() and on_card(tab, 1, ".verdict") == ["Hours unknown"]
}

test "hours that can't be read aren't saved, and Cancel forgets them" {
  tab = open_sample()
  tab.click("Tomás Silva")
  tab.type("Free hours", "Mon 7-9")
  expect tab.is_disabled("Save") and tab.has_text(role(:alert), "Say whether 7 is am or pm.")
  tab.click("Cancel")
  tab.click("Tomás Silva")
  expect tab.value("Free hours") == "Tue 12–4 pm; Wed 4–9 pm; Fri 12–5 pm"
  expect tab.is_visible("They wrote: “Tue 12-4; Wed 4-9; Fri afternoon”")
}

test "a student is offered the teams that suit, until their answers are edited" {
  tab = open_sample()
  tab.click("Arjun Mehta")
  expect tab.texts(css("dialog .suggestion small"))
    == ["Team 3 meets Tue 6–8 pm", "Team 4 meets Sun 2–4 pm", "Team 1 meets Tue 10 am–12 pm"]
  tab.type("Free hours", "Sun 1-2")
  expect tab.count(css("dialog .suggestion")) == 0
  tab.press("escape")
  tab.click("Arjun Mehta")
  tab.click(css("dialog .suggestion", showing: "Move Arjun Mehta to Team 3"))
  expect times(tab, 3) == ["Tue 6–8 pm", "Thu 6–8 pm"] and tab.count(css("dialog")) == 0
}

test "a student can be given a team, or removed, without dragging" {
  tab = open_sample()
  tab.click("Yara Mansour")
  tab.type("Team", "Team 1")
  tab.click("Save")
  tab.click("Ben Castillo")
  tab.click("Remove from class")
  expect members(tab, 1) == "Amara Chloe Dev Yara" and unplaced(tab) == "Zoe Arjun"
}

test "an open form doesn't put back hours that another tab has changed" {
  set_time_limit(120s)
  (first, second) = (open_sample(), open_tab("/"))
  first.click("Dev Patel")
  second.click("Dev Patel")
  second.type("Free hours", "Mon 2-3")
  second.click("Save")
  first.type("Name", "Devi Patel")
  first.click("Save")
  expect times(second, 1) == ["Mon 2–3 pm"] and members(second, 1) == "Amara Ben Chloe Devi"
}

test "a dialog that another tab closed doesn't open again on someone else" {
  set_time_limit(120s)
  (first, second) = (open_sample(), open_tab("/"))
  first.click("Arjun Mehta")
  second.click("Arjun Mehta")
  second.click("Remove from class")
  paste_rows(second, ["Name", "Ann"])
  second.click("Add to class")
  expect first.count(css("dialog")) == 0
}

test "a dialog is open just until its student has gone, whatever another tab saves" {
  set_time_limit(120s)
  saves = [each(true, false), each(true, false), each(true, false)]
  tab = open_tab("/")
  with_ann = `{"students":[{"id":1,"name":"Ann"}]}`
  tab.store(:local, "class", with_ann)
  tab.click("Ann")
  for at, has_ann in saves {
    tab.store(:local, "class", if has_ann { with_ann } else { `{"students":[]}` })
    expect tab.is_visible(css("dialog")) == not saves[..at + 1].has(false)
  }
}
