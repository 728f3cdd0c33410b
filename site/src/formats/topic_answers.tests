import ../rules/words { distinct }
import ./helpers { ann_in, hours_of, pasted, responses_in }
import ./rivals { Choices }
import ./survey { read_sheet }

test "topics can have a column for each choice, or a rank for each topic" {
  expect responses_in(["Name,First choice,Second choice", `Ann,"Maps, old",Bees`])[0].topics
    == ["Maps, old", "Bees"]
  expect responses_in(["Name,Rank [Bees],Rank [Maps],Rank [Owls]", "Ann,2nd,1st,"])[0].topics
    == ["Maps", "Bees"]
}

test "a list of topics is still a list when another question is read beside it" {
  var choices = Choices {}
  choices.corrections["More"] = :topics
  sheet =
    read_sheet("Name\tChoice 1\tChoice 2\tMore\nAnn\tOwls, old\tAir\tBees, Maps", choices: choices)
  expect sheet.responses()[0].topics == ["Owls, old", "Air", "Bees", "Maps"]
}

test "a grid of topics may have the places for its rows" {
  expect responses_in([
    "Name,Topics [1st choice],Topics [2nd choice]",
    "Ann,Bees,3D maps",
  ])[0].topics == ["Bees", "3D maps"]
}

test "a ranking reads back in its order, however the form lays it out" {
  titles: List<Text> = ["Bees", "3D maps", "First aid"]
  order = each([0, 1, 2], [0, 2, 1], [1, 0, 2], [1, 2, 0], [2, 0, 1], [2, 1, 0])
  ranked = order.map(at => titles[at])
  places = each(
    "1,2,3",
    "1st,2nd,3rd",
    "First choice,Second choice,Third choice",
    "Choice #1,Choice #2,Choice #3",
  )
    .split(',')
    .list()
  place_of = titles.map(title => ranked.find(title) else panic("every topic is ranked"))
  (headings, cells) = each(
    (Text("Topics"), ranked.join(" > ")),
    (Text("Topics"), place_of.map(place => "{place + 1}. {ranked[place]}").join("; ")),
    (places.map(place => "Topic {place}").join(","), ranked.join(",")),
    (places.map(place => "Topics [{place}]").join(","), ranked.join(",")),
    (titles.map(title => "Topics [{title}]").join(","), place_of.map(at => places[at]).join(",")),
  )
  expect responses_in(["Name,{headings}", "Ann,{cells}"])[0].topics == ranked
}

test "a topic with a number stays a topic under a row that's a place" {
  expect responses_in([
    "Name,Topics [1st (best)],Topics [2nd]",
    "Ann,Apollo 11,2048 (game)",
  ])[0].topics == ["Apollo 11", "2048 (game)"]
}

// What a grid of topics may have in a row's label or in a cell. A place has its number, and one
// that's among other words is only a place in a cell.
table Entry    | text: Str              | place: Int? | is_among_words: Bool {
  digit        | "2"                    | 2           | false
  ordinal      | "3rd"                  | 3           | false
  spelled      | "Fourth choice"        | 4           | false
  remarked     | "1st (favorite)"       | 1           | false
  led          | "(at worst) Choice #5" | 5           | false
  counted      | "Sixth (of 9 (or so))" | 6           | false
  enclosed     | "(7)"                  | 7           | false
  explained    | "8 - least preferred"  | 8           | true
  picked       | "My 10th pick"         | 10          | true
  topic        | "Bees"                 | none        | false
  top          | "Top choice"           | none        | false
  remark       | "Maps (old)"           | none        | false
  number_first | "3D printing"          | none        | false
  number_last  | "Web3"                 | none        | false
  hyphenated   | "COVID-19"             | none        | false
  like_ordinal | "4thought"             | none        | false
  accented     | "2ème étage"           | none        | false
}

type TopicGrid = List<(Entry, Entry?)> where 2 <= it.size <= 4

test "every answer in a grid of topics is ranked in its place, or means nothing, or is quoted" (
  grid: TopicGrid,
) {
  var ranked = List<(Int, Text)>(), unplaced = List<Text>()
  for (label, answer) in grid {
    cell = answer else continue
    is_label_place = label.place is not none and not label.is_among_words
    match (cell.place, label.place) {
      // Nothing says which of two places is a topic.
      (some(_), _) if is_label_place => return
      (some(place), _) => ranked.push((place, label.text))
      (none, some(place)) if is_label_place => ranked.push((place, cell.text))
      else => unplaced.push("“{cell.text}” under “Topics [{label.text}]”")
    }
  }

  nothing = each("", "None", "n/a")
  headings = grid.map(((label, _)) => "\tTopics [{label.text}]").join("")
  cells = grid.map(((_, answer)) => "\t{answer?.text else nothing}").join("")
  outcome = pasted("Name\tFree{headings}\nAnn\tMon 2-4{cells}")
  expect ann_in(outcome).topics == distinct(ranked.sorted().map(((_, topic)) => topic))
  told = outcome.notes.join(" ")
  expect unplaced.all(quote => told.contains(quote))
  expect told.split_text(" under ").list().size == unplaced.size + 1
}

test "she keeps her topics if none of her new answers can be placed" {
  earlier = pasted("Name,Free hours,Topics\nAnn,Mon 2-4,Cats")
  answers = "Name\tFree hours\tTopics [Bees]\tTopics [Maps]\nAnn\tTue 2-4\tTop choice\tNone"
  outcome = pasted(answers, into: earlier.cohort)
  expect hours_of(ann_in(outcome)) == "Tue 2–4 pm" and ann_in(outcome).topics == ["Cats"]
  expect outcome.notes is [note] and note.contains("“Top choice”")
}
