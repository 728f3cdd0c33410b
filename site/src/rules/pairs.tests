import ./helpers { Link, cohort_of, group_around, unknown }

test "a pair is refused just when it would leave two of a group kept apart" (
  links: List<Link>,
  removed: Link,
) {
  var cohort = cohort_of([List.filled(7, unknown("Ann"))]), kept = List<Pair>()
  for link in links {
    pair = link.as_pair(7) else continue
    with_it = kept + [pair]
    is_refused =
      with_it.any(one => one.kind == :apart and group_around(with_it, one.one).has(one.other))
    expect (cohort.add_pair(pair) is not none) == is_refused
    is_repeat = kept.has(pair) or kept.has(Pair { ..pair, one: pair.other, other: pair.one })
    if not is_refused and not is_repeat { kept.push(pair) }
    expect cohort.pairs == kept
  }

  cohort.remove_student(removed.one)
  kept.retain(pair => pair.one != removed.one and pair.other != removed.one)
  expect cohort.pairs == kept
  groups = Groups(cohort.pairs)
  for one in 1..=7 {
    for other in 1..=7 {
      expect (groups.of(one) == groups.of(other)) == group_around(kept, one).has(other)
    }
  }
}

test "a student who has gone can't be paired" {
  var cohort = cohort_of([[unknown("Ann")]])
  expect cohort.add_pair(Pair { kind: :apart, one: 1, other: 2 }) is none
  expect cohort.pairs.is_empty()
}
