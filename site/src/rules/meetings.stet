// When a group of students can meet, and who is in the way if they can't.
import ./student { Student, without }
import ./week { Day, Length, Slot, Span, Start, Time, Week, days_in_week, slots_in_day }

const most_times_listed = 3

// The half hours in which every member is free. A team with nobody on it has none.
pub fn shared_hours(members: [Student]) -> Week {
  claim every day: Day {
    every slot: Slot {
      result.has(day, slot)
        == (members.size > 0 and every member in members { member.is_free(day, slot) })
    }
  }

  if members.is_empty() { return Week.empty() }
  var shared = Week.full()
  for at, member in members {
    invariant every day: Day {
      every slot: Slot {
        shared.has(day, slot) == every i in 0..at { members[i].is_free(day, slot) }
      }
    }

    hours = member.hours else return Week.empty()
    shared = shared.overlap(hours)
  }

  shared
}

// What it means to have a meeting time, in terms of each member's own hours.
pub spec fn have_meeting_time(members: [Student], length: Length) -> Bool {
  members.size > 0 and any day: Day {
    any from: Slot {
      every member in members {
        member.hours is some(hours) and hours.covers(day, from, length)
      }
    }
  }
}

pub fn can_meet(members: [Student], length: Length) -> Bool {
  claim result == have_meeting_time(members, length)

  not shared_hours(members).spans(length).is_empty()
}

// The best stretches to meet in. The longest come first, since they leave the most slack.
pub fn best_times(members: [Student], length: Length) -> List<Span> {
  // A time is listed only if it's long enough, and every member is free for all of it.
  claim every span in result {
    span.length() >= length and every member in members {
      every slot in span.from..span.to { member.is_free(span.day, slot) }
    }
  }

  // Nobody whose hours are unknown is assumed to be free.
  claim if members.any(member => member.hours is none) { result.is_empty() }

  // A team that could meet is never left without a time.
  claim result.is_empty() == not have_meeting_time(members, length)

  var spans = shared_hours(members).spans(length)
  spans.sort_by(span => -span.length())
  spans.truncate(most_times_listed)
  spans
}

// What it means to be able to hold a whole meeting from this start.
pub spec fn can_meet_at(members: [Student], start: Start, length: Length) -> Bool {
  members.size > 0 and every member in members {
    member.hours is some(hours) and hours.covers(start.day, start.slot, length)
  }
}

// The meeting that begins then, if every member is free for all of it.
pub fn meeting_at(members: [Student], start: Start, length: Length) -> Span? {
  claim (result is not none) == can_meet_at(members, start, length)
  claim if result is some(span) {
    span.day == start.day and span.from == start.slot and span.to == start.slot + length
  }

  end = try Time.of(start.slot + length)
  shared = shared_hours(members)
  for slot in start.slot..end {
    if not shared.has(start.day, slot) { return none }
  }

  Span { day: start.day, from: start.slot, to: end }
}

// Every start from which the members could hold a whole meeting, in the week's order.
pub fn possible_starts(members: [Student], length: Length) -> List<Start> {
  claim every start: Start { result.has(start) == can_meet_at(members, start, length) }

  var starts = List<Start>()
  for day in 0..days_in_week {
    invariant every one: Start {
      starts.has(one) == (one.day < day and can_meet_at(members, one, length))
    }

    for slot in 0..slots_in_day {
      invariant every one: Start {
        starts.has(one)
          == ((one.day < day or (one.day == day and one.slot < slot))
            and can_meet_at(members, one, length))
      }

      start = Start { day, slot }
      if meeting_at(members, start, length) is not none { starts.push(start) }
    }
  }

  starts
}

// The members without whom the rest could meet. There may be several, as when two people's hours
// never overlap, or none, if it takes more than one person to explain the clash.
pub fn blockers(members: [Student], length: Length) -> List<Student> {
  claim every blocker in result {
    members.has(blocker) and is_in_the_way(blocker, members, length)
  }

  claim every member in members {
    if is_in_the_way(member, members, length) { result.has(member) }
  }

  if can_meet(members, length) { return [] }
  members.filter(member => can_meet(without(members, member.id), length))
}

pub spec fn is_in_the_way(member: Student, members: [Student], length: Length) -> Bool {
  others = members.filter(other => other.id != member.id)
  have_meeting_time(others, length) and not have_meeting_time(members, length)
}
