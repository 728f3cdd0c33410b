import ./helpers { ann_in, pasted, responses_in }
import ./lists { split_list }

test "a list isn't cut inside parentheses" {
  rows = responses_in([
    "Name\tFree hours\tSkills\tTopics",
    "Ann\tMon 2-4\tPython (>3 years), Art\tEnergy (wind, solar), Bees",
    "Bo\tMon 2-4\tCoding (C; R), Design\tMaps (old, Bees",
  ])
  expect rows[0].skills == ["Python (>3 years)", "Art"]
  expect rows[0].topics == ["Energy (wind, solar)", "Bees"]
  expect rows[1].skills == ["Coding (C; R)", "Design"] and rows[1].topics == ["Maps (old", "Bees"]
}

test "a parenthesis that's never closed hides nothing, in a list or in a place" {
  rows = [
    "Name\tFree hours\tSkills\tTopics [1st (best]\tTopics [2nd (or (maybe) 3rd)]",
    "Ann\tMon 2-4\tArt (old, Law\tBees\tMaps",
  ]
  outcome = pasted(rows.join("\n"))
  expect ann_in(outcome).skills == ["Art (old", "Law"] and ann_in(outcome).topics == ["Maps"]
  expect outcome.notes is [note] and note.contains("“Bees”")
}

table Item | text: Str {
  plain    | "Art"
  comma    | "Énergie (wind, solar)"
  clauses  | "Coding (C; R)"
  greater  | "(>3 years) Python"
  broken   | "Film (old\nnew)"
  nested   | "Data (R (a; b), SQL)"
  twice    | "Law (a, b) or (c > d)"
}

type Items = List<Item> where it.size <= 4

test "any list reads back as its items, beside parentheses that aren't a pair" (drawn: Items) {
  var items: List<Text> = drawn.map(item => Text(item.text))
  items.insert(
    each(0, items.size / 2, items.size),
    each("Maps", "Maps (old", "Maps :)", ")(", "((a, b)"),
  )
  expect split_list(items.join(each(", ", ";", "\n", " > "))) == items
}
