// How a team stands: all that its card and the export say about it.
import ./breaches { Breach, has_broken_pair, would_have_broken_pair }
import ./cohort { Cohort }
import ./meetings {
  best_times, blockers, can_meet, can_meet_at, have_meeting_time, is_in_the_way, meeting_at,
  shared_hours,
}
import ./skills
import ./student { Student, answered, without }
import ./week { Length, Span, Start }

pub type Outlook =
  | empty
  | meets
  // Nobody who answered is in the way, but someone's hours are unknown.
  | waiting
  // Those who answered have no time, but would have without any one of these. If only one has
  // answered, it's their own hours that are too short.
  | blocked(List<Student>)
  // Those who answered have no time, and no one person is the reason.
  | tangled

pub type Fit = too_small | right | too_large

pub type RegularTime =
  | unset
  | listed(Span)
  // The team has one, but couldn't hold a whole meeting from its start.
  | withheld(Start)

pub data Standing {
  key team: Int,
  members: List<Student>,
  outlook: Outlook,
  fit: Fit,
  regular: RegularTime,
  // The regular time if it's listed, and then the best times.
  times: List<Span>,
  needed_skills: List<Text>,
  missing_skills: List<Text>,
  breaches: List<Breach>,
}

// The members are passed in, so that a card can show a move before it has been made.
pub fn of(cohort: Cohort, team: Int, members: [Student]) -> Standing {
  spec length = cohort.needs.meeting_length
  claim result.team == team and result.members == members
  claim every span in result.times {
    span.length() >= length and every member in members {
      every slot in span.from..span.to { member.is_free(span.day, slot) }
    }
  }

  claim result.times.is_empty() == not have_meeting_time(members, length)
  claim result.has_right_times(cohort.regular_start(team), length)
  claim result.outlook.is_true_of(members, length)
  claim (result.outlook is :meets) == not result.times.is_empty()
  claim (result.fit == :too_small) == (members.size < cohort.needs.smallest)
  claim (result.fit == :too_large) == (members.size > cohort.needs.largest)
  claim result.breaches.is_empty() == not would_have_broken_pair(cohort, members)
  claim result.is_ready()
    == (has_all_it_needs(cohort, team, members) and result.breaches.is_empty())
  claim result.needed_skills == skills.needed_by(cohort, team)
  claim every skill: Text {
    result.missing_skills.has(skill)
      == (result.needed_skills.has(skill)
        and every member in members { not member.skills.has(skill) })
  }

  needs = cohort.needs
  needed_skills = skills.needed_by(cohort, team)
  regular = regular_time(cohort.regular_start(team), members, needs.meeting_length)
  Standing {
    team,
    members,
    outlook: outlook_of(members, needs.meeting_length),
    fit: if members.size < needs.smallest {
      :too_small
    } else if members.size > needs.largest {
      :too_large
    } else {
      :right
    },
    times: regular.put_before(best_times(members, needs.meeting_length)),
    regular,
    missing_skills: skills.missing(needed_skills, members),
    needed_skills,
    breaches: breaches.of(cohort, members),
  }
}

pub fn of_all(cohort: Cohort) -> List<Standing> {
  // Every team is there, with just its own members.
  claim result.size == cohort.teams.size
  claim every i, team in result {
    team.team == cohort.teams[i].id
      and team.members == cohort.students.filter(student => student.team == team.team)
  }

  // A team has times just when it could meet, and each is long enough for a meeting.
  spec length = cohort.needs.meeting_length
  claim every team in result {
    team.times.is_empty() == not have_meeting_time(team.members, length)
      and every span in team.times { span.to - span.from >= length }
  }

  // A team's times depend on its own regular time, and on no other team's.
  claim every i, team in result { team.has_right_times(cohort.teams[i].regular_start, length) }

  // A card's verdict, and whoever it names, are the right ones.
  claim every team in result {
    team.outlook.is_true_of(team.members, length)
      and (team.outlook is :meets) == not team.times.is_empty()
      and team.is_ready()
        == (has_all_it_needs(cohort, team.team, team.members) and team.breaches.is_empty())
  }

  claim every team in result {
    team.breaches.is_empty() == not has_broken_pair(cohort, team.team)
  }

  // Nobody in the class is ever told to meet when they aren't free.
  claim every team in result {
    every student in cohort.students {
      if student.team == team.team {
        every span in team.times {
          every slot in span.from..span.to { student.is_free(span.day, slot) }
        }
      }
    }
  }

  prove every team in cohort.teams {
    has_broken_pair(cohort, team.id) == would_have_broken_pair(cohort, cohort.members(team.id))
  } by {
    breaches.agree_for_a_team(cohort, team.id)
  }

  cohort.teams.map(team => of(cohort, team.id, cohort.members(team.id)))
}

fn regular_time(saved: Start?, members: [Student], length: Length) -> RegularTime {
  start = saved else return :unset
  if meeting_at(members, start, length) is some(span) { :listed(span) } else { :withheld(start) }
}

fn RegularTime.put_before(self, best: [Span]) -> List<Span> {
  :listed(first) = self else return best
  [first] + best.filter(span => span != first)
}

// A regular time comes first just when the team could meet then, and isn't repeated. Otherwise
// there are only the best times.
spec fn Standing.has_right_times(self, saved: Start?, length: Length) -> Bool {
  best = best_times(@members, length)
  match @regular {
    :unset => saved is none and @times == best
    :withheld(start) =>
      saved == start and not can_meet_at(@members, start, length) and @times == best
    :listed(first) => saved is some(start)
      and can_meet_at(@members, start, length)
      and first.day == start.day
      and first.from == start.slot
      and first.to == start.slot + length
      and @times == [first] + best.filter(span => span != first)
  }
}

spec fn has_all_it_needs(cohort: Cohort, id: Int, members: [Student]) -> Bool {
  have_meeting_time(members, cohort.needs.meeting_length)
    and cohort.needs.smallest <= members.size <= cohort.needs.largest
    and have_skills(members, cohort.needs.skills)
    and every team in cohort.teams { team.id != id or have_skills(members, team.extra_skills) }
}

spec fn have_skills(members: [Student], needed: [Text]) -> Bool {
  every skill in needed {
    any member in members { member.skills.has(skill) }
  }
}

// What each outlook says of a team, in terms of its members' own hours.
pub spec fn Outlook.is_true_of(self, members: [Student], length: Length) -> Bool {
  known = members.filter(member => member.hours is not none)
  has_clash = known.size > 0 and not have_meeting_time(known, length)
  match self {
    :empty => members.size == 0
    :meets => have_meeting_time(members, length)
    :waiting => not has_clash and any member in members { member.hours is none }
    :tangled => has_clash and every one in known { not is_to_blame(one, known, length) }
    :blocked(named) => has_clash
      and named.size > 0
      and (every one in named { known.has(one) })
      and every one in known { named.has(one) == is_to_blame(one, known, length) }
  }
}

spec fn is_to_blame(one: Student, known: [Student], length: Length) -> Bool {
  known.size == 1 or is_in_the_way(one, known, length)
}

fn outlook_of(members: [Student], length: Length) -> Outlook {
  claim result.is_true_of(members, length)

  if members.is_empty() { return :empty }
  if can_meet(members, length) { return :meets }
  known = answered(members)
  if known.is_empty() or can_meet(known, length) { return :waiting }
  if known.size == 1 { return :blocked(known) }
  found = blockers(known, length)
  if found.is_empty() { :tangled } else { :blocked(found) }
}

pub fn Standing.is_ready(self) -> Bool {
  @outlook == :meets and @fit == :right and @missing_skills.is_empty() and @breaches.is_empty()
}

pub fn Standing.unknown(self) -> List<Student> {
  claim result == @members.filter(member => member.hours is none)

  @members.filter(member => member.is_unknown())
}

pub fn Standing.blockers(self) -> List<Student> {
  claim if @outlook is :blocked(named) { result == named } else { result.is_empty() }

  if @outlook is :blocked(found) { found } else { [] }
}

// Those who keep the regular time from being listed, including anyone whose hours are unknown.
pub fn Standing.absentees(self, length: Length) -> List<Student> {
  claim if @regular is :withheld(start) {
    result == @members.filter(member => not can_meet_at([member], start, length))
  } else {
    result.is_empty()
  }

  :withheld(start) = @regular else return []
  @members.filter(member => meeting_at([member], start, length) is none)
}

// Times that would do, but for a blocker or for someone unknown. These aren't meeting times.
pub fn Standing.near_misses(self, length: Length) -> List<Span> {
  known = answered(@members)
  match @outlook {
    :waiting => shared_hours(known).spans(length)
    :blocked(found) => found.flat_map(one => shared_hours(without(known, one.id)).spans(length))
    else => []
  }
}
