// Searches for good teams, by dealing the class out and then trying random moves and swaps. It only
// proposes teams. Their times are worked out afterward, just as they are for teams made by hand.
import random
import ./breaches { has_broken_pair }
import ./cohort { Cohort, Needs }
import ./dealing { Hand, Party, deal, parties_in, trade }
import ./deadlocks { is_deadlocked }
import ./meetings { blockers, shared_hours }
import ./skills
import ./standing
import ./student { Student, answered }
import ./topics
import ./week { Length }

const tries_for_each_student = 400

// How much worse a change may be at first and still be kept. It falls to nothing by the end.
const first_tolerance = 40

data Lineup {
  team: Int,
  needed: List<Text>,
  topic: Text?,
  hand: Hand,
  // Whether those who answered have a time.
  can_meet: Bool = false,
  score: Int = 0,
}

// Skills matter most. A shared topic and hours to spare break the ties.
fn Lineup.rescore(edit self, parties: [Party], length: Length) {
  members = @hand.members(parties)
  known = answered(members)
  half_hours = shared_hours(known).spans(length).sum(span => Int(span.length()))
  @can_meet = half_hours > 0
  @score = 5 * min(half_hours, 12)

  // Being one person away from a meeting counts for something, so that the search can find its way.
  if half_hours == 0 and not blockers(known, length).is_empty() { @score += 300 }
  @score -= 150 * skills.missing(@needed, members).size
  @score += 3
    * (if @topic is some(topic) {
      topics.support(members, topic)
    } else {
      topics.agreement(members)
    })

  // Squares favor even sizes, and spread out those who are unknown.
  @score -= 5 * members.size.pow(2) + 60 * (members.size - known.size).pow(2)
}

// More is better. Times to meet matter most, then sharing out evenly any students who are over or
// under the limits, and then the scores.
fn merit(one: Lineup, other: Lineup, needs: Needs, allowance: Int = 0) -> (Int, Int, Int) {
  meeting = [one.can_meet, other.can_meet].count(can_meet => can_meet)
  unevenness = needs.misfits(one.hand.size).pow(2) + needs.misfits(other.hand.size).pow(2)
  (meeting, -unevenness, one.score + other.score + allowance)
}

pub type Search {
  cohort: Cohort,
  parties: List<Party>,
  lineups: List<Lineup>,
  rng: random.Rng,
  tries_left: Int,
}

// There's no search if no teams could keep both the locks and the pairs.
pub fn Search.new(take cohort: Cohort, seed: Int) -> Search? {
  claim (result is none) == is_deadlocked(old cohort)
  claim if result is some(search) {
    changes_only_teams(old cohort.students, search.cohort.students)
      and search.cohort.pairs == old cohort.pairs
  }

  if not deadlocks.of(cohort).is_empty() { return none }
  var rng = random.new(seed)
  parties = parties_in(cohort, edit rng)
  var hands = deal(cohort, parties, edit rng)
  set_team_count(edit cohort, hands.size)

  var lineups = List<Lineup>()
  for team in cohort.teams {
    at = hands.find_where(hand => hand.locked_on == team.id)
      else hands.find_where(hand => hand.locked_on is none)
      else panic("each team has a hand")
    needed = skills.needed_by(cohort, team.id)
    lineups.push(Lineup {
      team: team.id,
      needed,
      topic: team.fixed_topic(),
      hand: hands.remove(at),
    })
  }

  for edit lineup in lineups { lineup.rescore(parties, cohort.needs.meeting_length) }
  Search {
    tries_left: cohort.students.size * tries_for_each_student,
    cohort,
    parties,
    lineups,
    rng,
  }
}

// It removes only teams with nobody locked, last first.
fn set_team_count(edit cohort: Cohort, count: Int) {
  claim changes_only_teams(old cohort.students, cohort.students)
    and cohort.pairs == old cohort.pairs

  while cohort.teams.size < count { cohort.add_team() }
  for team in reverse copy cohort.teams {
    if cohort.teams.size > count
        and not cohort.students.any(one => one.is_locked and one.team == team.id) {
      cohort.remove_team(team.id)
    }
  }
}

pub fn Search.is_done(self) -> Bool { @tries_left == 0 }

pub fn Search.percent_done(self) -> Int {
  if @is_done() { return 100 }
  100 - 100 * @tries_left / (@cohort.students.size * tries_for_each_student)
}

pub fn Search.advance(edit self, tries: Int) {
  claim identical(@cohort, old @cohort)

  for _ in 0..min(tries, @tries_left) {
    @try_a_change()
    @tries_left -= 1
  }
}

fn Search.try_a_change(edit self) {
  (from, to) = (@rng.below(@lineups.size), @rng.below(@lineups.size))
  if from == to { return }
  var giver = copy @lineups[from], taker = copy @lineups[to]
  misfits = @misfits(giver.hand.size, taker.hand.size)
  has_room = @misfits(giver.hand.size - 1, taker.hand.size + 1) <= misfits
  is_swap = not has_room or @rng.chance(0.75)
  if not trade(edit giver.hand, edit taker.hand, is_swap, @cohort, @parties, edit @rng) { return }
  if giver.hand.clashes(@parties) + taker.hand.clashes(@parties) > 0 { return }
  new_misfits = @misfits(giver.hand.size, taker.hand.size)
  if new_misfits > misfits { return }

  giver.rescore(@parties, @cohort.needs.meeting_length)
  taker.rescore(@parties, @cohort.needs.meeting_length)
  tolerance = first_tolerance * (100 - @percent_done()) / 100
  if new_misfits < misfits
      or merit(giver, taker, @cohort.needs, allowance: tolerance)
        >= merit(@lineups[from], @lineups[to], @cohort.needs) {
    @lineups[from] = giver
    @lineups[to] = taker
  }
}

fn Search.misfits(self, size: Int, other_size: Int) -> Int {
  @cohort.needs.misfits(size) + @cohort.needs.misfits(other_size)
}

// The class, on the teams that have been found so far.
pub fn Search.arranged(self) -> Cohort {
  claim changes_only_teams(@cohort.students, result.students) and result.pairs == @cohort.pairs
  claim every student in result.students { student.team is not none }
  claim every team in result.teams { not has_broken_pair(result, team.id) }

  var cohort = @cohort
  for lineup in @lineups {
    for member in lineup.hand.members(@parties) {
      if not cohort.students.any(one => one.id == member.id and one.is_locked) {
        cohort.place(member.id, lineup.team)
      }
    }
  }

  // The search isn't proved, so its answer is checked.
  if not cohort.unplaced().is_empty()
      or standing.of_all(cohort).any(team => not team.breaches.is_empty()) {
    panic("an arrangement places everyone, and keeps every pair")
  }

  cohort
}

// Nobody is lost, nobody's answers or lock are changed, and nobody who's locked is moved.
spec fn changes_only_teams(before: [Student], after: [Student]) -> Bool {
  after.size == before.size and every i, was in before {
    after[i] == if was.is_locked { was } else { Student { ..was, team: after[i].team } }
  }
}
