import ./helpers { Small, every_seating }

test "there's a deadlock just when no teams could keep the locks and the pairs" (small: Small) {
  cohort = small.cohort()
  expect of(cohort).is_empty() == not every_seating(cohort).is_empty()
}
