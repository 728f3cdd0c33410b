// Finds the locks and pairs that no teams could keep, whatever their number and size.
import ./cohort { Cohort }
import ./pairs { Groups, Pair, are_grouped }
import ./student { Student }

pub type Deadlock =
  // Two of a group are locked on different teams.
  | split(one: Student, other: Student)
  // Locks on these two, who may be the pair themselves, hold a pair on one team who are kept apart.
  | crowded(pair: Pair, one: Student, other: Student)
  // Two of a group are kept apart, which only a class that was saved by hand could have.
  | contradicted(pair: Pair)

pub spec fn is_deadlocked(cohort: Cohort) -> Bool {
  pairs.is_contradictory(cohort.pairs) or any one in cohort.students {
    any other in cohort.students {
      one.is_locked
        and other.is_locked
        and if one.team == other.team {
          any pair in cohort.pairs {
            pair.kind == :apart
              and are_grouped(cohort.pairs, pair.one, one.id)
              and are_grouped(cohort.pairs, pair.other, other.id)
          }
        } else {
          are_grouped(cohort.pairs, one.id, other.id)
        }
    }
  }
}

pub fn of(cohort: Cohort) -> List<Deadlock> {
  claim result.is_empty() == not is_deadlocked(cohort)

  if pairs.contradiction(cohort.pairs) is some(pair) { return [:contradicted(pair)] }
  groups = Groups(cohort.pairs)
  locked = cohort.students.filter(student => student.is_locked)
  var found = List<Deadlock>()
  for other in locked {
    if anchor_of(other.id, locked, groups) is some(one) and one.team != other.team {
      found.push(:split(one, other))
    }
  }

  for pair in cohort.pairs {
    if pair.kind == :apart
        and anchor_of(pair.one, locked, groups) is some(one)
        and anchor_of(pair.other, locked, groups) is some(other)
        and one.team == other.team {
      found.push(:crowded(pair, one, other))
    }
  }

  found
}

// The first locked student in this one's group.
fn anchor_of(id: Int, locked: [Student], groups: Groups) -> Student? {
  group = groups.of(id)
  locked.first_where(student => groups.of(student.id) == group)
}
