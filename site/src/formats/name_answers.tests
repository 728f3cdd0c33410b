import ../rules/cohort { Cohort }
import ./helpers { OwnName, ann_in, pasted, responses_in, tabbed, who }
import ./hours
import ./paste { Paste }
import ./survey { Response }

test "a name can be in two columns, and skills in a grid" {
  rows = responses_in([
    "First name,Last name,Team name,Skills [Art],Skills [Code]",
    "Ann,Lee,Owls,No,Yes",
  ])
  expect rows == [Response { name: "Ann Lee", skills: ["Code"] }]
}

test "she's Ann Lee however the form asks, and isn't added again from the class list" {
  answers = each(
    "Last name,First name,Preferred name,Free hours\nLee,Ann,Annie,Mon 2-4",
    "Name,Surname,Free hours\nAnn,Lee,Mon 2-4",
    "Name,What is your name?,Free hours\nAnn Lee,Annie,Mon 2-4",
    "Name,What is your name?,Free hours\n,Ann Lee,Mon 2-4",
  )
  outcome = pasted(answers, class_list: each("", "Lee, Ann"))
  expect who(outcome) == ["Ann Lee <>"]
  expect ann_in(outcome).hours == hours.parse("Mon 2-4")
}

type NameColumns = List<(OwnName, Bool)> where 1 <= it.size <= 5

test "whichever of her own names a form asks for, in any order, she's called by just one" (
  form: NameColumns,
) {
  has = Set.of(form.map(((own, _)) => own.asks))
  is_name_first = has.has(:last) and not has.has(:first)
  cells = form.map(((own, is_answered)) => Text(match own.asks {
    _ if not is_answered => ""
    :first => "Ann"
    :either if is_name_first => "Ann"
    :last => "Lee"
    else => "Ann Lee"
  }))

  given = ["Ann", "Lee"].filter(part => cells.any(cell => cell.contains(part)))
  outcome =
    pasted(tabbed(form.map(((own, _)) => Text(own.heading)) + ["Free"], cells + ["Mon 2-4"]))
  expect who(outcome) == if given.is_empty() { [] } else { ["{given.join(" ")} <>"] }
}

// The name that a row gives, with these columns set to Name by hand.
fn name_given(headings: Str, cells: Str, by_hand: Str) -> Text {
  var draft = Paste { answers: "{headings}\n{cells}" }
  for heading in by_hand.split(',') { draft.choices.corrections[heading] = :student }
  draft.applied_to(Cohort()).cohort.students[0].name
}

test name_given {
  "Full name,First name,Last name", "Ann Lee,Annie,Li", ""        => "Ann Lee"
  "Last name,Full name,First name", "Lee,Annie Li,Ann", ""        => "Ann Lee"
  "Name,First name,Last name", "Ann Lee,,Li", ""                  => "Ann Lee"
  "Name,Preferred name", "Ann Lee,Annie", "Preferred name"        => "Ann Lee Annie"
  "Last name,First name", "Lee,Ann", "Last name,First name"       => "Lee Ann"
  "Name,Your name", "Ann,Lee", "Your name"                        => "Ann Lee"
  "Nombre,Surname", "Ann,Lee", "Nombre"                           => "Ann Lee"
  "First name,Middle name,Last name", "Ann,Jo,Lee", "Middle name" => "Ann Jo Lee"
  "Last name,Middle name,First name", "Lee,Jo,Ann", "Middle name" => "Ann Jo Lee"
}
