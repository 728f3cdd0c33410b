// Finds the locks and pairs that no teams could keep, whatever their number and size.
import ./breaches { is_broken }
import ./cohort { Cohort }
import ./pairs { Groups, Pair, are_grouped }
import ./student { Student }

pub type Deadlock =
  // Two of a group are locked on different teams.
  | split(one: Student, other: Student)
  // Locks on these two, who may be the pair themselves, hold a pair on one team who are kept apart.
  | crowded(pair: Pair, one: Student, other: Student)
  // Two of a group are kept apart, which only a class that was saved by hand could have.
  | contradicted(pair: Pair)

pub spec fn is_deadlocked(cohort: Cohort) -> Bool {
  locked = cohort.students.filter(student => student.is_locked)
  pairs.is_contradictory(cohort.pairs)
    or is_split(cohort.pairs, locked)
    or is_crowded(cohort.pairs, locked)
}

spec fn is_split(all: [Pair], locked: [Student]) -> Bool {
  any one in locked {
    any other in locked {
      one.team != other.team and are_grouped(all, one.id, other.id)
    }
  }
}

spec fn is_crowded(all: [Pair], locked: [Student]) -> Bool {
  any pair in all {
    pair.kind == :apart and any one in locked {
      are_grouped(all, pair.one, one.id) and any other in locked {
        are_grouped(all, pair.other, other.id) and one.team == other.team
      }
    }
  }
}

pub fn of(cohort: Cohort) -> List<Deadlock> {
  claim result.is_empty() == not is_deadlocked(cohort)

  if pairs.contradiction(cohort.pairs) is some(pair) { return [:contradicted(pair)] }
  locked = cohort.students.filter(student => student.is_locked)
  splits(cohort.pairs, locked) + crowds(cohort.pairs, locked)
}

fn splits(all: [Pair], locked: [Student]) -> List<Deadlock> {
  claim result.is_empty() == not is_split(all, locked)

  groups = Groups(all)
  var found = List<Deadlock>()
  for at, other in locked {
    invariant found.is_empty() == every done in locked[..at] {
      anchor_of(groups.of(done.id), locked, groups) is some(one) and one.team == done.team
    }

    if anchor_of(groups.of(other.id), locked, groups) is some(one) and one.team != other.team {
      found.push(:split(one, other))
    }
  }

  found
}

fn crowds(all: [Pair], locked: [Student]) -> List<Deadlock> {
  claim is_split(all, locked) or result.is_empty() == not is_crowded(all, locked)

  groups = Groups(all)
  all.filter_map(pair => crowding(pair, locked, groups))
}

fn crowding(pair: Pair, locked: [Student], groups: Groups) -> Deadlock? {
  if pair.kind != :apart { return none }
  one = try anchor_of(groups.of(pair.one), locked, groups)
  other = try anchor_of(groups.of(pair.other), locked, groups)
  if one.team == other.team { :crowded(pair, one, other) } else { none }
}

// The first locked student in a group.
fn anchor_of(group: Int, locked: [Student], groups: Groups) -> Student? {
  claim match result {
    some(one) => locked.has(one) and groups.of(one.id) == group
    none => every one in locked { groups.of(one.id) != group }
  }

  locked.first_where(student => groups.of(student.id) == group)
}

// She's never refused in vain: in a deadlock, any teams that have everyone, and leave the locked
// where they are, break a pair.
pub proof fn no_teams_would_do(cohort: Cohort, arranged: Cohort) {
  require is_deadlocked(cohort)
  require arranged.pairs == cohort.pairs and arranged.students.size == cohort.students.size
  require every i, was in cohort.students {
    now = arranged.students[i]
    now.id == was.id and now.team is not none and (not was.is_locked or now == was)
  }

  claim any one in arranged.students {
    any other in arranged.students { is_broken(arranged, one, other) }
  }
}
