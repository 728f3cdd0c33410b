// Chooses which of the safe exchanges to suggest.
import ./breaches { would_have_broken_pair }
import ./cohort { Cohort }
import ./exchange { Exchange, safe_among, safe_for }
import ./meetings { best_times, have_meeting_time }
import ./skills
import ./standing { Standing }
import ./student { Student }
import ./topics

// It's ruled out if some exchange would help, but none that keeps the locks and the pairs.
pub type Remedy = offered(Exchange) | ruled_out | lacking

// The best exchange that mends something that's wrong with this team.
pub fn for_team(cohort: Cohort, id: Int) -> Remedy {
  claim if result is :offered(exchange) {
    exchange.is_safe(cohort) and exchange.keeps_decisions(cohort)
  }

  claim if result is :offered(exchange) { exchange.to == id or exchange.from == id }

  // A team that's within size, can meet and keeps its pairs is only disturbed to gain a skill, and
  // then neither team loses one.
  spec members = cohort.members(id)
  claim if result is :offered(exchange)
      and not would_have_broken_pair(cohort, members)
      and cohort.needs.allows_size(members.size)
      and have_meeting_time(members, cohort.needs.meeting_length) {
    missing_after(cohort, exchange, id).size < missing_now(cohort, id).size
      and every other in exchange.teams() { skills_lost(cohort, exchange, other).is_empty() }
  }

  team = standing.of(cohort, id, cohort.members(id))

  // Whichever team ended up with someone unknown would have no meeting time.
  if team.is_ready() or not team.unknown().is_empty() { return :lacking }

  only_lacks_skills = team.outlook == :meets and team.fit == :right and team.breaches.is_empty()

  // This ties the team's standing to the words of the last claim.
  prove only_lacks_skills
    == (not would_have_broken_pair(cohort, members)
      and cohort.needs.allows_size(members.size)
      and have_meeting_time(members, cohort.needs.meeting_length))
  joiners = cohort.students.filter(one => {
    not only_lacks_skills or one.skills.any(skill => team.missing_skills.has(skill))
  })

  safe = involving(cohort, team, joiners)
  helpful = safe.filter(exchange => not only_lacks_skills or fills_a_gap(cohort, exchange, team))
  if helpful.is_empty() { return :lacking }
  allowed = helpful.filter(exchange => exchange.keeps_decisions(cohort))
  best = allowed.min_by(exchange => drawbacks(cohort, exchange)) else return :ruled_out

  // These steps make the proof of the last claim quicker and steadier.
  prove helpful.has(best)
  prove team.missing_skills.size == missing_now(cohort, id).size
  :offered(best)
}

// The best way onto each team that would suit this student, with the best of them first.
pub fn for_student(cohort: Cohort, student: Student) -> List<Exchange> {
  claim every exchange in result {
    exchange.is_safe(cohort) and exchange.keeps_decisions(cohort)
  }

  claim every exchange in result { exchange.student == student.id }

  // No team that would suit them is left out.
  claim every safe in safe_for(cohort, student) {
    not safe.keeps_decisions(cohort) or any exchange in result { exchange.to == safe.to }
  }

  allowed = safe_for(cohort, student).filter(exchange => exchange.keeps_decisions(cohort))
  var best = List<Exchange>()
  for exchange in allowed.sorted_by(each => drawbacks(cohort, each)) {
    if not best.any(other => other.to == exchange.to) { best.push(exchange) }
  }

  best
}

// The skills that a team needs and has now, and wouldn't have after the exchange.
pub fn skills_lost(cohort: Cohort, exchange: Exchange, team: Int) -> List<Text> {
  claim every skill in skills.needed_by(cohort, team) {
    result.has(skill)
      == (has_skill(cohort.members(team), skill)
        and not has_skill(exchange.members_after(cohort, team), skill))
  }

  missing_after(cohort, exchange, team).filter(skill => not missing_now(cohort, team).has(skill))
}

pub fn skills_gained(cohort: Cohort, exchange: Exchange, team: Int) -> List<Text> {
  claim every skill in skills.needed_by(cohort, team) {
    result.has(skill)
      == (has_skill(exchange.members_after(cohort, team), skill)
        and not has_skill(cohort.members(team), skill))
  }

  missing_now(cohort, team).filter(skill => not missing_after(cohort, exchange, team).has(skill))
}

spec fn has_skill(members: [Student], skill: Text) -> Bool {
  any member in members { member.skills.has(skill) }
}

fn missing_now(cohort: Cohort, team: Int) -> List<Text> {
  skills.missing(skills.needed_by(cohort, team), cohort.members(team))
}

fn missing_after(cohort: Cohort, exchange: Exchange, team: Int) -> List<Text> {
  skills.missing(skills.needed_by(cohort, team), exchange.members_after(cohort, team))
}

// The safe ways for someone to join or leave a team. If it can't meet, a blocker has to leave.
fn involving(cohort: Cohort, team: Standing, joiners: [Student]) -> List<Exchange> {
  proved require every one in team.members { one.team == team.team }
  proved require every one in team.blockers() { one.team == team.team }
  claim every exchange in result { exchange.to == team.team or exchange.from == team.team }
  claim every exchange in result { exchange.is_safe(cohort) }

  arrivals = joiners.map(one => Exchange { student: one.id, from: one.team, to: team.team })
  var safe = arrivals.filter(exchange => exchange.is_safe(cohort))
  leavers = if team.outlook == :meets { team.members } else { team.blockers() }
  for member in leavers { safe.extend(safe_among(cohort, member, joiners)) }
  safe
}

// A skill isn't worth moving for if that only hands the gap to another team.
fn fills_a_gap(cohort: Cohort, exchange: Exchange, team: Standing) -> Bool {
  missing_after(cohort, exchange, team.team).size < team.missing_skills.size
    and exchange.teams().all(id => skills_lost(cohort, exchange, id).is_empty())
}

// Less is better. Skills count most, then disturbing fewer people, then agreeing on a topic, and
// then time to spare.
fn drawbacks(cohort: Cohort, exchange: Exchange) -> (Int, Bool, Int, Int) {
  var gaps = 0, agreement = 0, slack = 0
  for team in exchange.teams() {
    (now, after) = (cohort.members(team), exchange.members_after(cohort, team))
    needed = skills.needed_by(cohort, team)
    gaps += skills.missing(needed, after).size - skills.missing(needed, now).size
    agreement += topics.agreement(after) - topics.agreement(now)
    slack += best_times(after, cohort.needs.meeting_length).sum(span => Int(span.length()))
  }

  (gaps, exchange.partner is not none, -agreement, -slack)
}
