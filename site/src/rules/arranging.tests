import ../formats/sample
import ./cohort { Team }
import ./helpers {
  Few, Sketch, Small, broken_with, cohort_of, every_seating, names, person, sketched, unknown,
}
import ./locks
import ./standing
import ./week { Start }

fn arrange(cohort: Cohort, seed: Int = 1, tries: Int = 1_000_000) -> Cohort {
  var search = Search(cohort, seed) else panic("the class can be arranged")
  search.advance(tries)
  search.arranged()
}

fn team_count(students: Int, needs: Needs, present: Int) -> Int {
  var cohort = cohort_of(List.filled(present, List<Student>()), needs: needs)
  for _ in 0..students { cohort.enroll(unknown("Ann")) }
  arrange(cohort, tries: 0).teams.size
}

test "the number of teams is kept if it fits, and otherwise aims for a middling size" {
  expect team_count(24, Needs {}, 0) == 6 and team_count(24, Needs {}, 8) == 8
  expect team_count(24, Needs {}, 9) == 6 and team_count(2, Needs {}, 0) == 1
  expect team_count(13, Needs { smallest: 4, largest: 4 }, 0) == 3
}

test "in the sample class, every team ends up ready but for the two who are unknown" {
  teams = standing.of_all(arrange(sample.draft(), seed: each(1..4)))
  expect teams.count(team => team.is_ready()) == 4
  expect teams.count(team => team.outlook == :waiting and team.missing_skills.is_empty()) == 2
}

test "a team whose topic was chosen gets the students who want it" {
  bees = ["Ann", "Bo"].map(name => person(name, 9, 12, topics: ["Bees"]))
  maps = ["Cy", "Di"].map(name => person(name, 9, 12, topics: ["Maps"]))
  var cohort = cohort_of([bees, maps])
  cohort.revise_team(Team { id: 1, chosen_topic: "Maps" })
  expect names(arrange(cohort).members(1)) == "Cy Di"
}

test "everyone is placed, within size wherever that's possible" (
  sketches: List<Sketch>,
  smallest: Few,
) {
  before = sketched(sketches, smallest)
  after = arrange(before, tries: 30)
  expect names(after.students) == names(before.students) and after.unplaced().is_empty()
  for count in 1..=before.students.size {
    if count * before.needs.smallest <= before.students.size <= count * before.needs.largest {
      expect standing.of_all(after).all(team => team.fit == :right)
    }
  }
}

// The students over or under the limits, and the teams on which those who answered have no hour.
fn faults(cohort: Cohort, teams: [Int]) -> (Int, Int) {
  var misfits = 0, timeless = 0
  for team in Set.of(teams) {
    members = cohort.students.filter(one => teams[one.id - 1] == team)
    misfits += max(0, cohort.needs.smallest - members.size)
      + max(0, members.size - cohort.needs.largest)
    weeks = members.filter_map(one => one.hours)
    has_hour = List
      .filled_by(47, slot => Int(slot))
      .any(slot => weeks.all(week => week.has(0, slot) and week.has(0, slot + 1)))
    if weeks.is_empty() or not has_hour { timeless += 1 }
  }

  (misfits, timeless)
}

// The search isn't sure to find the best times, but it should in a class as small as these.
test "an arrangement keeps the locks and pairs, and then does best for sizes, and then for times" (
  small: Small,
  seed: u8,
) {
  before = small.cohort()
  possible = every_seating(before)
  expect (Search(before, seed) is none) == possible.is_empty()
  if possible.is_empty() { return }
  after = arrange(before, seed: seed)
  expect after.unplaced().is_empty() and after.pairs == before.pairs
  for student in before.students {
    expect broken_with(after, student.id).is_empty()
    expect if student.is_locked {
      after.students.has(student)
    } else {
      not after.students[student.id - 1].is_locked
    }
  }

  found = faults(after, after.students.filter_map(one => one.team))
  expect possible.map(teams => faults(before, teams).0).min() == found.0
  as_many = possible.filter(teams => Set.of(teams).size == after.teams.size)
  expect as_many.map(teams => faults(before, teams)).min() == found

  // A team is only removed once each later one with nobody locked has been.
  for team in before.teams {
    if after.has_team(team.id) { continue }
    for later in after.teams.filter(other => other.id > team.id) {
      expect before.members(later.id).any(one => one.is_locked)
    }
  }
}

test "announced teams keep their members and topics when latecomers are arranged" {
  var cohort = arrange(sample.draft())
  locks.lock(edit cohort, cohort.teams.map(team => team.id))
  announced = copy cohort
  for student in announced.students[..each(3, 12)] { cohort.enroll(student) }
  after = arrange(cohort)
  expect after.students[..27] == announced.students and after.unplaced().is_empty()
  expect topics.assign(after)[..6] == topics.assign(announced)
  expect standing.of_all(after).all(team => team.fit == :right)
}

test "a latecomer joins the locked team that holds the topic they want" {
  bees = ["Ann", "Bo"].map(name => person(name, 9, 12, topics: ["Bees"]))
  var cohort = cohort_of([bees, [person("Cy", 9, 12), person("Di", 9, 12)]])
  cohort.revise_team(Team { id: 1, held_topic: "Maps" })
  cohort.revise_team(Team { id: 2, held_topic: "Bees" })
  for id in 1..=4 { cohort.set_locked(id, true) }
  cohort.enroll(person("Ed", 9, 12, topics: ["Bees"]))
  expect names(arrange(cohort, seed: each(1..4)).members(2)) == "Cy Di Ed"
}

test "arranging takes no account of regular times, and leaves each with its team" {
  plain = sample.draft()
  start = Start { day: 0, slot: 27 }
  var cohort = copy plain
  var expected = arrange(plain, tries: 500)
  for id in [1, 3] {
    cohort.set_regular_start(id, start)
    expected.set_regular_start(id, start)
  }

  expect arrange(cohort, tries: 500) == expected and expected.regular_start(3) == start
}
