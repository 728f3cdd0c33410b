// Tests of the skills that the paste dialog reads, and the ticks that give them.
import test_tabs { css, open_tab, role }
import ./helpers { add_as_one_team, on_card, paste_rows, preview, tick }

with test_tabs

const rated: List<Str> = [
  "Name\tFree hours\tSkills [Coding]",
  "Ann\tMon 2-4\tExpert",
  "Bo\tMon 2-4\tBeginner",
]

test "she ticks the answers that give a skill, and the preview and the class follow" {
  rows = [
    "Name\tFree hours\tSkills [Coding]\tSkills [Design]",
    "Ann\tMon 2-4\tExpert\tBeginner",
    "Bo\tMon 2-4\t✓\texpert",
    "Cy\tMon 2-4\t\tBeginner",
  ]
  tab = open_tab("/")
  paste_rows(tab, rows)
  answers = tab.texts(css(".ratings label"))
  expect answers == ["Expert", "Beginner", "✓"]
  expect answers.map(answer => tab.is_checked(role(:checkbox, answer))) == [false, false, true]
  expect preview(tab) == ["Ann Mon 2–4 pm", "Bo Mon 2–4 pm Coding", "Cy Mon 2–4 pm"]
  expect not tab.is_disabled("Add to class")

  tick(tab, "Expert")
  expected: List<Text> = ["Ann Mon 2–4 pm Coding", "Bo Mon 2–4 pm Coding, Design", "Cy Mon 2–4 pm"]
  expect preview(tab) == expected
  tab.click("Add to class")
  tab.click("Students")
  expect tab.texts(css("tbody tr:has(td + td)")) == expected

  paste_rows(tab, rows)
  tick(tab, "Expert")
  expect not tab.is_checked(role(:checkbox, "Expert"))
  expect preview(tab) == ["Ann Mon 2–4 pm", "Bo Mon 2–4 pm Coding"]
}

test "her ticks are saved with the class, and a new class starts without them" {
  tab = open_tab("/")
  paste_rows(tab, rated)
  tick(tab, "Expert")
  tab.click("Add to class")
  tab.reload()
  paste_rows(tab, rated)
  expect tab.is_checked(role(:checkbox, "Expert")) and tab.is_disabled("Add to class")
  expect tab.texts(css(".count")) == ["0 new, 0 updated. Hours unknown: 0."]

  // Changing a tick and changing it back is no change, and isn't carried into the new class.
  for _ in 0..2 { tick(tab, "Expert") }
  expect tab.is_disabled("Add to class")
  tab.click("Cancel")
  expect tab.texts(css(".member small")) == ["Coding", ""]
  tab.click("New class")
  tab.click("Remove them")
  tab.click("Paste answers")
  expect not tab.is_checked(role(:checkbox, "Expert"))
}

test "a class that was saved earlier can save a tick that changes no student" {
  tab = open_tab("/")
  tab.store(:local, "class", `{"students":[{"id":1,"name":"Ann","skills":["Coding"]}]}`)
  rows: List<Str> = ["Name,Skills [Coding]", "Ann,Expert"]
  paste_rows(tab, rows)
  tick(tab, "Expert")
  expect tab.texts(css(".count")) == ["0 new, 0 updated. Hours unknown: 0."]
  tab.click("Add to class")
  paste_rows(tab, rows)
  expect tab.is_checked(role(:checkbox, "Expert"))
  tab.click("Cancel")
  tab.click("Undo")
  tab.click("Paste answers")
  expect not tab.is_checked(role(:checkbox, "Expert"))
}

test "a skill with a comma in its parentheses can be picked as one that teams need" {
  tab = open_tab("/")
  paste_rows(tab, ["Name\tSkills", "Ann\tCode (C, R), Art"])
  add_as_one_team(tab)
  tab.type("Skills that every team needs", "Cod")
  tab.click(role(:option, "Code (C, R)"))
  expect on_card(tab, 1, ".skills li") == ["Code (C, R)"]
}
