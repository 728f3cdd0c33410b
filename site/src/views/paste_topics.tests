// Tests of the rankings that the paste dialog reads from a grid.
import test_tabs { open_tab }
import ./helpers { add_as_one_team, notes, on_card, paste_rows, preview }

with test_tabs

test "a grid of topics keeps everyone's first choice" {
  tab = open_tab("/")
  paste_rows(tab, [
    "Name\tFree hours\tTopics [1st (favorite)]\tTopics [2nd]\tTopics [3rd]",
    "Ann\tMon 2-4\tBees\tMaps\tCats",
    "Bo\tMon 2-4\tBees\tMaps\tCats",
  ])
  expect preview(tab) == ["Ann Mon 2–4 pm Bees > Maps > Cats", "Bo Mon 2–4 pm Bees > Maps > Cats"]
  expect notes(tab).is_empty()
  add_as_one_team(tab)
  expect on_card(tab, 1, ".topic strong") == ["Bees"]
}

test "the preview quotes each answer in a grid of topics that can't be placed" {
  tab = open_tab("/")
  paste_rows(tab, [
    "Name\tFree hours\tTopics [Bees]\tTopics [Maps]\tTopics [Cats]",
    "Ann\tMon 2-4\t2\t1 - most preferred\t",
    "Bo\tMon 2-4\tTop choice\tSecond choice\tNone",
  ])
  expect preview(tab) == ["Ann Mon 2–4 pm Maps > Bees", "Bo Mon 2–4 pm Maps"]
  expect notes(tab)
    == ["Bo's topics leave out what can't be ranked: “Top choice” under “Topics [Bees]”."]

  tab.type(
    "Survey answers",
    "Name\tFree hours\tTopics [Topic 1]\tTopics [Topic 2]\nCy\tMon 2-4\t3D printing\tMaps",
  )
  expect preview(tab) == ["Cy Mon 2–4 pm"]
  expect notes(tab) == [
    "Cy's topics leave out what can't be ranked: “3D printing” under “Topics [Topic 1]” and “Maps” under “Topics [Topic 2]”.",
  ]
}
