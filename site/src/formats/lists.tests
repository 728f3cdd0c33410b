table Item | text: Str {
  plain    | "Art"
  comma    | "Énergie (wind, solar)"
  clauses  | "Coding (C; R)"
  greater  | "(>3 years) Python"
  broken   | "Film (old\nnew)"
  nested   | "Data (R (a; b), SQL)"
  twice    | "Law (a, b) or (c > d)"
}

type Items = List<Item> where it.size <= 4

test "any list reads back as its items, beside parentheses that aren't a pair" (drawn: Items) {
  var items: List<Text> = drawn.map(item => Text(item.text))
  items.insert(
    each(0, items.size / 2, items.size),
    each("Maps", "Maps (old", "Maps :)", ")(", "((a, b)"),
  )
  expect split_list(items.join(each(", ", ";", "\n", " > "))) == items
}
