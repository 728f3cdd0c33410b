// Searches for good teams, by dealing the class out and then trying random moves and swaps. It only
// proposes teams. Their times are worked out afterward, just as they are for teams made by hand.
import random
import ./cohort { Cohort, Needs }
import ./meetings { blockers, shared_hours }
import ./skills
import ./student { Student, answered }
import ./topics
import ./week { Length }

const tries_for_each_student = 400

// How much worse a change may be at first and still be kept. It falls to nothing by the end.
const first_tolerance = 40

// Keeps the present number of teams if the class fits into them. If no number keeps every team
// within size, this is the one that comes closest.
pub fn team_count(students: Int, needs: Needs, present: Int) -> Int {
  counts = List.filled_by(max(students, 1), at => Int(at) + 1)
  best = counts.min_by(count => {
    misfits = max(0, max(count * needs.smallest - students, students - count * needs.largest))
    off_middle = (count * (needs.smallest + needs.largest) - 2 * students).abs()
    (misfits, count != present, off_middle)
  })

  best else panic("there's at least one count")
}

data Group {
  team: Int,
  needed: List<Text>,
  topic: Text?,
  members: List<Student> = [],
  score: Int = 0,
}

// A time to meet matters most, and then skills. A shared topic and hours to spare break the ties.
fn Group.rescore(edit self, length: Length) {
  known = answered(@members)
  half_hours = shared_hours(known).spans(length).sum(span => Int(span.length()))
  @score = if half_hours > 0 { 1000 + 5 * min(half_hours, 12) } else { 0 }

  // Being one person away from a meeting counts for something, so that the search can find its way.
  if half_hours == 0 and not blockers(known, length).is_empty() { @score += 300 }
  @score -= 150 * skills.missing(@needed, @members).size
  @score += 3
    * (if @topic is some(topic) {
      topics.support(@members, topic)
    } else {
      topics.agreement(@members)
    })

  // Squares favor even sizes, and spread out those who are unknown.
  @score -= 5 * @members.size.pow(2) + 60 * (@members.size - known.size).pow(2)
}

pub type Search { cohort: Cohort, groups: List<Group>, rng: random.Rng, tries_left: Int }

pub fn Search.new(take cohort: Cohort, seed: Int) -> Search {
  claim changes_only_teams(old cohort.students, result.cohort.students)

  count = team_count(cohort.students.size, cohort.needs, cohort.teams.size)
  while cohort.teams.size < count { cohort.add_team() }
  while cohort.teams.size > count { cohort.remove_team(cohort.teams[count].id) }

  var rng = random.new(seed)
  var groups = cohort.teams.map(team => Group {
    team: team.id,
    needed: skills.needed_by(cohort, team.id),
    topic: team.chosen_topic,
  })

  for at, student in rng.sample(cohort.students, cohort.students.size) {
    groups[at % count].members.push(student)
  }

  for edit group in groups { group.rescore(cohort.needs.meeting_length) }
  Search { tries_left: cohort.students.size * tries_for_each_student, cohort, groups, rng }
}

pub fn Search.is_done(self) -> Bool { @tries_left == 0 }

pub fn Search.percent_done(self) -> Int {
  if @is_done() { return 100 }
  100 - 100 * @tries_left / (@cohort.students.size * tries_for_each_student)
}

pub fn Search.advance(edit self, tries: Int) {
  claim identical(@cohort, old @cohort)

  for _ in 0..min(tries, @tries_left) {
    @try_a_change()
    @tries_left -= 1
  }
}

fn Search.try_a_change(edit self) {
  (from, to) = (@rng.below(@groups.size), @rng.below(@groups.size))
  if from == to { return }
  var giver = copy @groups[from], taker = copy @groups[to]
  has_room =
    giver.members.size > @cohort.needs.smallest and taker.members.size < @cohort.needs.largest
  student = giver.members.swap_remove(@rng.below(giver.members.size))
  if not has_room or @rng.chance(0.75) {
    giver.members.push(taker.members.swap_remove(@rng.below(taker.members.size)))
  }

  taker.members.push(student)
  giver.rescore(@cohort.needs.meeting_length)
  taker.rescore(@cohort.needs.meeting_length)
  tolerance = first_tolerance * (100 - @percent_done()) / 100
  if giver.score + taker.score + tolerance >= @groups[from].score + @groups[to].score {
    @groups[from] = giver
    @groups[to] = taker
  }
}

// The class, on the teams that have been found so far.
pub fn Search.arranged(self) -> Cohort {
  claim changes_only_teams(@cohort.students, result.students)

  var cohort = @cohort
  for group in @groups {
    for member in group.members { cohort.place(member.id, group.team) }
  }

  cohort
}

// Nobody is lost, and nobody's answers are changed.
spec fn changes_only_teams(before: [Student], after: [Student]) -> Bool {
  after.size == before.size
    and every i, was in before { after[i] == Student { ..was, team: after[i].team } }
}
