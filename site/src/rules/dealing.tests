import ./deadlocks
import ./helpers { Small, cohort_of, every_seating, unknown }
import ./pairs { Pair }

fn dealt(cohort: Cohort, seed: Int = 1) -> List<List<Student>> {
  var rng = random.new(seed)
  parties = parties_in(cohort, edit rng)
  deal(cohort, parties, edit rng).map(hand => hand.members(parties))
}

fn misfits_in(sizes: [Int], needs: Needs) -> Int {
  sizes.sum(size => if size < needs.smallest {
    needs.smallest - size
  } else {
    size - min(size, needs.largest)
  })
}

test "a small class is dealt with the fewest misfits, and keeps its number of teams if that does as well" (
  small: Small,
  seed: u8,
) {
  cohort = small.cohort()
  if not deadlocks.of(cohort).is_empty() { return }
  possible = every_seating(cohort).map(teams => {
    sizes = distinct(teams).map(team => Int(teams.count(other => other == team)))
    (misfits_in(sizes, cohort.needs), sizes.size != cohort.teams.size)
  })

  sizes = dealt(cohort, seed: seed).map(members => Int(members.size))
  expect possible.min() == (misfits_in(sizes, cohort.needs), sizes.size != cohort.teams.size)
}

// The class is made of full teams, which are cut into groups, with apart pairs between the teams.
test "a large class is dealt with no misfits if it was built to allow that" {
  (count, size) = each((12, 4), (8, 6), (54, 5))
  seed = each(1..=3)
  var rng = random.new(seed)
  needs = Needs { smallest: size, largest: size }
  var cohort = cohort_of(List.filled(count, List.filled(size, unknown("Ann"))), needs: needs)
  for id in 1..=count * size {
    if id % size != 0 and rng.chance(0.5) {
      _ = cohort.add_pair(Pair { kind: :together, one: id, other: id + 1 })
    }

    other = 1 + rng.below(count * size)
    if (id - 1) / size != (other - 1) / size and rng.chance(0.3) {
      _ = cohort.add_pair(Pair { kind: :apart, one: id, other })
    }

    cohort.set_locked(id, rng.chance(0.1))
  }

  expect dealt(cohort, seed: seed).map(members => Int(members.size)) == List.filled(count, size)
}

test "teams are added for students who are all kept apart, however small they get" {
  var cohort = cohort_of([List.filled(9, unknown("Ann"))])
  for one in 1..=7 {
    for other in 1..one { _ = cohort.add_pair(Pair { kind: :apart, one, other }) }
  }

  expect dealt(cohort).map(members => members.size).sorted() == [1, 1, 1, 1, 1, 2, 2]
}
