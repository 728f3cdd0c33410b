fn is_in(spans: [Span], day: Day, slot: Slot) -> Bool {
  spans.any(span => span.day == day and span.from <= slot < span.to)
}

test "a week has just the half hours of its spans" (spans: List<Span>) {
  week = Week.from_spans(spans)
  for day in 0..days_in_week {
    for slot in 0..slots_in_day { expect week.has(day, slot) == is_in(spans, day, slot) }
  }
}

test "a week's spans leave nothing out" (spans: List<Span>, length: Length) {
  week = Week.from_spans(spans)
  expect Week.from_spans(week.spans()) == week
  expect week.spans(length) == week.spans().filter(span => span.length() >= length)
}

test "spans that touch are joined across noon, but not across midnight" {
  week = Week.from_spans([
    Span { day: 0, from: 22, to: 24 },
    Span { day: 0, from: 24, to: 27 },
    Span { day: 0, from: 47, to: 48 },
    Span { day: 1, from: 0, to: 1 },
  ])

  expect week.spans(2) == [Span { day: 0, from: 22, to: 27 }]
  expect week.spans(5).size == 1 and week.spans(6).is_empty()
}
