// Small helpers for lists of names.

// The items in their order, without repeats.
pub fn distinct<T: Equal + Copy>(items: [T]) -> List<T> {
  claim every item in items { result.has(item) }
  claim every item in result { items.has(item) }
  claim every i in 0..result.size {
    every j in 0..i { result[i] != result[j] }
  }

  var kept = List<T>()
  for item in items {
    if not kept.has(item) { kept.push(item) }
  }

  kept
}

// Joins names as a sentence would, as in "Ann, Bo and Cy".
pub fn listed(names: [Text], last_joint: Str = "and") -> Text {
  if names.size < 2 { return names.join("") }
  "{names[..names.size - 1].join(", ")} {last_joint} {names[names.size - 1]}"
}

expect listed([]) == "" and listed(["Ann"]) == "Ann"
expect listed(["Ann", "Bo", "Cy"], last_joint: "or") == "Ann, Bo or Cy"
